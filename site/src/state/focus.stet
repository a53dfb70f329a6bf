// The meter that's being looked at, and the other transformer that it's being compared with.
import ../rules/plan { MeterId, TransformerId }
import ../rules/survey
import ./brush
import ./desk

var picked_meter: MeterId? = none
var picked_rival: TransformerId? = none

// The page opens on the first planted mistake, which has an overload behind it.
pub live meter = @picked_meter else desk.readings.wiring.mistakes[0].meter
pub live recorded = desk.current[@meter]
pub live finding = brush.findings[@meter]

pub live rival = if @picked_rival is some(id) and id != @recorded {
  id
} else {
  survey.strongest_rival(@meter, @recorded, @finding)
}

// How well each meter's wiggle fits this one's.
pub live likeness = survey.likeness(desk.wiggle_lines, @meter, brush.slots)

pub fn pick_meter(meter: MeterId) {
  @picked_meter = meter
  @picked_rival = none
}

pub fn pick_rival(id: TransformerId) {
  if id != @recorded { @picked_rival = id }
}

// The other suggestions come first. When there are none, the meters in doubt take their turn.
pub live next_meter = survey.next_lead(brush.findings, @meter)

pub fn go_to_next() {
  if @next_meter is some(next) { pick_meter(next) }
}

// If the chosen meter has been brushed away, this picks one that's on the brushed streets.
pub fn follow_streets() {
  if @finding is not none { return }
  pick_meter(@next_meter else survey.on_streets(plan.meters, brush.streets)[0])
}

// This takes no move of its own, so the only one that can be accepted is the one that's suggested
// now.
pub fn accept() {
  move = survey.suggestion(brush.findings, @meter) else return
  show_both(move.meter, @recorded)
  desk.record(move)
}

pub fn undo() {
  if desk.undo_last() is some(move) { show_both(move.meter, move.to) }
}

// Keeps the transformer that a meter is leaving in view, so that both loads are seen to change.
fn show_both(meter: MeterId, left: TransformerId) {
  @picked_meter = meter
  @picked_rival = left
}

// Opens a town with its original records, and nothing brushed or picked.
pub fn start_afresh(town_number: u32) {
  desk.open_town(town_number)
  brush.clear()
  @picked_meter = none
  @picked_rival = none
}
