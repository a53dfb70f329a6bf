// How far an audit has got: the homes that the log has dealt with, and those that are still open.
import ./logbook { Row, is_visited, latest }
import ./matching { Conclusion, Finding }
import ./plan { MeterId, meter_count, meters, street_of }
import ./survey { Findings }
import ./witnesses { Witnesses }

// It goes by the witnesses' records, and not by their streets, so no brush changes it.
pub fn conclusion(witnesses: Witnesses, log: [Row], meter: MeterId) -> Conclusion? {
  spec week = witnesses.week_facts()

  claim (result == :confirmed) == any row in log { row.meter == meter and row.basis is :visit }
  claim if not is_visited(log, meter)
      and latest(log, meter)?.basis is some(:evidence(kept))
      and witnesses.week_verdict(meter) is :unclear
      and kept.brush.streets.has(street_of(meter))
      and week.under(kept.brush).fits_record(meter) {
    result == :settled(kept.brush)
  } else {
    result is not some(:settled(_))
  }

  // Settling a home never hides a clearly better transformer that the whole week has found.
  claim if result is some(:settled(_)) { not week.has_better_match(meter) }

  if is_visited(log, meter) { return :confirmed }
  :evidence(kept) = (try latest(log, meter)).basis else return none
  if witnesses.week_verdict(meter) is not :unclear { return none }
  if not witnesses.fits_under(meter, kept.brush.streets, kept.brush.slots()) { return none }
  :settled(kept.brush)
}

pub type Conclusions = List<Conclusion?> where it.size == meter_count

pub fn conclusions(witnesses: Witnesses, log: [Row]) -> Conclusions {
  claim every meter: MeterId { result[meter] == conclusion(witnesses, log, meter) }

  meters.map(meter => conclusion(witnesses, log, meter))
}

// A home's conclusion takes the place of its verdict, wherever it has a finding.
pub fn conclude(findings: Findings, done: Conclusions) -> Findings {
  // The figures are still the brush's, and no other home's finding changes.
  claim every meter: MeterId {
    if findings[meter] is some(finding) and done[meter] is some(how) {
      result[meter] == Finding { ..finding, verdict: :done(how) }
    } else {
      result[meter] == findings[meter]
    }
  }

  claim every meter: MeterId {
    done[meter] is none or survey.suggestion(result, meter) is none
  }

  meters.map(meter => {
    finding = try findings[meter]
    how = done[meter] else return some(finding)
    some(Finding { ..finding, verdict: :done(how) })
  })
}

pub fn count_open(witnesses: Witnesses, done: Conclusions) -> Int {
  // An audit isn't called finished while any home is open.
  claim (result == 0) == every meter: MeterId { not is_open(witnesses, done, meter) }

  proof plan.ids_are_listed()
  meters.count(meter => is_open(witnesses, done, meter))
}

fn is_open(witnesses: Witnesses, done: Conclusions, meter: MeterId) -> Bool {
  claim result == (done[meter] is none and not witnesses.week_facts().fits_record(meter))

  witnesses.week_verdict(meter) is not :fits and done[meter] is none
}
