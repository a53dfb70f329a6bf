// The meter that's being looked at, and the other transformer that it's being compared with.
import ../rules/plan { MeterId, TransformerId }
import ../rules/survey
import ./brush
import ./desk

var picked_meter: MeterId? = none
var picked_rival: TransformerId? = none

// The page opens on the first planted mistake, which has an overload behind it.
pub live meter = @picked_meter else desk.readings.wiring.mistakes[0].meter
pub live recorded = desk.current[@meter]
pub live finding = brush.findings[@meter]

pub live rival = if @picked_rival is some(id) and id != @recorded {
  id
} else {
  survey.strongest_rival(@meter, @recorded, @finding)
}

// How well each meter's wiggle fits this one's.
pub live likeness = survey.likeness(desk.wiggle_lines, @meter, brush.slots)

pub fn pick_meter(meter: MeterId) {
  @picked_meter = meter
  @picked_rival = none
}

pub fn pick_rival(id: TransformerId) {
  if id != @recorded { @picked_rival = id }
}
