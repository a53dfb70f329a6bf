// The meter that's being looked at, and the other transformer that it's being compared with.
import widgets/toasts
import ../rules/audit { Audit }
import ../rules/leads
import ../rules/logbook { Row }
import ../rules/plan { MeterId, TransformerId }
import ../rules/survey
import ../rules/witnesses { on_streets }
import ./brush
import ./desk

var picked_meter: MeterId? = none
var picked_rival: TransformerId? = none

// The page opens on the first planted mistake, which has an overload behind it.
pub live meter = @picked_meter else desk.readings.wiring.mistakes[0].meter
pub live recorded = desk.current[@meter]
pub live finding = brush.findings[@meter]

pub live rival = if @picked_rival is some(id) and id != @recorded {
  id
} else {
  leads.strongest_rival(@meter, @recorded, @finding)
}

// Each move of this meter turns the rival into the recorded transformer, and taking it back
// reverses that.
pub live has_traded_roles =
  logbook.times_moved(desk.readings.wiring.recorded, desk.log, @meter) % 2 == 1

// How well each meter's wiggle fits this one's.
pub live likeness = leads.likeness(desk.wiggle_lines, @meter, brush.slots)

pub fn pick_meter(meter: MeterId) {
  @picked_meter = meter
  @picked_rival = none
}

pub fn show_row(row: Row) {
  if row.basis is :evidence(kept) { brush.restore(kept.brush) }
  pick_meter(row.meter)
}

pub fn pick_rival(id: TransformerId) {
  if id != @recorded { @picked_rival = id }
}

// The other suggestions come first. When there are none, the meters in doubt take their turn.
pub live next_meter = leads.next_lead(brush.findings, @meter)

pub fn go_to_next() {
  if @next_meter is some(next) { pick_meter(next) }
}

// If the chosen meter has been brushed away, this picks one that's on the brushed streets.
pub fn follow_streets() {
  if @finding is not none { return }
  pick_meter(@next_meter else on_streets(plan.meters, brush.streets)[0])
}

// This takes no move of its own, so the only one that can be accepted is the one that's suggested
// now.
pub fn accept() {
  if survey.suggestion(brush.findings, @meter) is none { return }
  left = @recorded
  move = desk.accept(@meter, brush.witnesses, brush.span, brush.day_part) else return say_behind()
  show_both(move.meter, left)
}

// `seen` is the audit that was on the screen when the crew was asked for.
pub fn send_crew(seen: Audit, meter: MeterId) {
  left = desk.current[meter]
  if not desk.send_crew(seen, meter) { return say_behind() }
  if desk.current[meter] != left { show_both(meter, left) }
}

// `at` is a row of `seen`, the audit that was on the screen when the question was asked.
pub fn take_back(seen: Audit, at: Int) {
  move = desk.take_back(seen, at) else return say_behind()
  show_both(move.meter, move.to)
}

pub fn undo() {
  if not desk.can_undo { return }
  move = desk.undo() else return say_behind()
  show_both(move.meter, move.to)
}

fn say_behind() {
  toasts.show(
    "Another tab has changed this audit, so nothing was done. Look again.",
    kind: :warning,
  )
}

// Keeps the transformer that a meter is leaving in view, so that both loads are seen to change.
fn show_both(meter: MeterId, left: TransformerId) {
  @picked_meter = meter
  @picked_rival = left
}

// Gives up `seen` for the next town, with its original records and nothing brushed or picked.
pub fn start_afresh(seen: Audit) {
  if not desk.open_new_town(seen) { return say_behind() }
  brush.clear()
  @picked_meter = none
  @picked_rival = none
}
