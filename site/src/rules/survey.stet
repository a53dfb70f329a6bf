// Makes the findings: what the brush shows of each meter, unless the whole week disagrees.
import ./matching { Finding, reconcile }
import ./plan { MeterId, Street, TransformerId, meters, street_of }
import ./records { Move }
import ./week { Slot, all_week }
import ./witnesses { Witnesses }

pub fn finding(witnesses: Witnesses, meter: MeterId, slots: [Slot]) -> Finding? {
  spec brush = witnesses.facts(slots)
  spec week = witnesses.week_facts()

  // Only a meter on a brushed street is judged.
  claim (result is none) == not witnesses.streets.has(street_of(meter))

  // A move is suggested only if the rule allows it, and it comes with the figures that passed.
  claim if result?.verdict is some(:move(to)) {
    brush.allows(Move { meter, to: to.transformer }) and brush.measures(meter, to)
  }

  // If the rule allows any move, one is suggested that fits at least as well.
  claim every other: TransformerId {
    if brush.allows(Move { meter, to: other }) {
      result?.verdict is some(:move(to))
        and brush.fit_with(meter, other) <= brush.fit_with(meter, to.transformer)
    }
  }

  // "Fits its record" is said only of a meter that does.
  claim if result?.verdict is some(:fits) { brush.fits_record(meter) }

  // A brush can't overrule the whole week, either to call a record wrong or to pass it.
  claim if week.fits_record(meter) { result?.verdict is not some(:move(_) | :too_far(_)) }
  claim if week.has_better_match(meter) { result?.verdict is not some(:fits) }

  // "The week disagrees" just in those two cases, and gives the week's own fit.
  claim if result is some(found) {
    (found.verdict is :week_disagrees(_, _)) == brush.is_at_odds_with_the_week(meter)
  }

  claim if result?.verdict is some(:week_disagrees(_, fit)) { fit == week.recorded_fit(meter) }

  // The figures are always the brush's, and so is any other verdict.
  claim if result is some(found) {
    Witnesses { wiggles, records, groups, peers, .. } = witnesses
    alone = matching.examine(meter, records[meter], wiggles[meter], peers[meter], groups, slots)
    found.shared == alone.shared
      and found.fit == alone.fit
      and found.comparisons == alone.comparisons
      and (found.verdict is :week_disagrees(_, _) or found.verdict == alone.verdict)
  }

  if not witnesses.streets.has(street_of(meter)) { return none }

  prove week.bears_out(meter, witnesses.week[meter])

  // With nothing brushed, the work has been done already.
  if witnesses.streets == Street.all and slots == all_week { return witnesses.week[meter] }
  brushed = witnesses.finding_alone(meter, slots)
  Finding { ..brushed, verdict: reconcile(brushed.verdict, witnesses.week[meter]) }
}

// A finding for each meter, or none for one that's off the brushed streets.
pub type Findings = List<Finding?> where it.size == plan.meter_count

pub fn survey(witnesses: Witnesses, slots: [Slot]) -> Findings {
  claim every meter: MeterId { result[meter] == finding(witnesses, meter, slots) }

  // Each meter is judged by its own readings and its own record.
  claim every meter: MeterId {
    if result[meter] is some(found) and found.verdict is :move(to) {
      witnesses.facts(slots).allows(Move { meter, to: to.transformer })
    }
  }

  meters.map(meter => finding(witnesses, meter, slots))
}

pub fn suggestion(findings: Findings, meter: MeterId) -> Move? {
  claim if findings[meter] is some(found) and found.verdict is :move(to) {
    result == Move { meter, to: to.transformer }
  } else {
    result is none
  }

  :move(to) = (try findings[meter]).verdict else return none
  Move { meter, to: to.transformer }
}

pub fn suggestions(findings: Findings) -> List<Move> {
  claim every move in result {
    findings[move.meter] is some(found) and found.verdict is :move(to) and to.transformer == move.to
  }

  // None is left off the list.
  claim every meter: MeterId {
    if suggestion(findings, meter) is some(move) { result.has(move) }
  }

  meters.filter_map(meter => suggestion(findings, meter))
}
