// The meter that's being looked at, and the other transformer that it's being compared with.
import ../rules/leads
import ../rules/logbook { Row }
import ../rules/plan { MeterId, TransformerId }
import ../rules/survey
import ../rules/witnesses { on_streets }
import ./brush
import ./desk

var picked_meter: MeterId? = none
var picked_rival: TransformerId? = none

// The page opens on the first planted mistake, which has an overload behind it.
pub live meter = @picked_meter else desk.readings.wiring.mistakes[0].meter
pub live recorded = desk.current[@meter]
pub live finding = brush.findings[@meter]
pub live suggestion = survey.suggestion(brush.findings, @meter)

pub live rival = if @picked_rival is some(id) and id != @recorded {
  id
} else {
  leads.strongest_rival(@meter, @recorded, @finding)
}

// Each move of this meter turns the rival into the recorded transformer, and taking it back
// reverses that.
pub live has_traded_roles = logbook.times_moved(desk.original, desk.log, @meter) % 2 == 1

// How well each meter's wiggle fits this one's.
pub live likeness = leads.likeness(desk.wiggle_lines, @meter, brush.slots)

pub fn pick_meter(meter: MeterId) {
  @picked_meter = meter
  @picked_rival = none
}

pub fn show_row(row: Row) {
  if row.basis is :evidence(kept) { brush.restore(kept.brush) }
  pick_meter(row.meter)
}

// Keeps the transformer that a meter has left in view, so that both loads are seen to change.
pub fn show_move(meter: MeterId, left: TransformerId) {
  @picked_meter = meter
  @picked_rival = left
}

pub fn pick_rival(id: TransformerId) {
  if id != @recorded { @picked_rival = id }
}

// The other suggestions come first. When there are none, the meters in doubt take their turn.
pub live next_meter = leads.next_lead(brush.findings, @meter)

pub fn go_to_next() {
  if @next_meter is some(next) { pick_meter(next) }
}

// If the chosen meter has been brushed away, this picks one that's on the brushed streets.
pub fn follow_streets() {
  if @finding is not none { return }
  pick_meter(@next_meter else on_streets(plan.meters, brush.streets)[0])
}

pub fn clear() {
  @picked_meter = none
  @picked_rival = none
}
