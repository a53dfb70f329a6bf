// What the page puts forward for a look: a rival, the homes that are alike, and the next meter.
// None of it changes a finding.
import ./matching { Finding, trusted_fit }
import ./plan { MeterId, TransformerId, is_nearby, meters, transformers }
import ./series { Fit }
import ./survey { Findings }
import ./week { Slot }
import ./wiggles { Lines }

// The other transformer that's most worth comparing a meter with.
pub fn strongest_rival(
  meter: MeterId,
  recorded: TransformerId,
  finding: Finding?,
) -> TransformerId {
  if finding?.verdict is some(:move(best) | :too_far(best) | :week_disagrees(:fits(best), _)) {
    return best.transformer
  }

  measured = (finding?.comparisons else []).filter(other => other.has_enough_readings())
  nearby = measured.filter(other => is_nearby(meter, other.transformer))
  if nearby.max_by(other => other.rank()) is some(best) { return best.transformer }
  others = transformers.filter(id => id != recorded)
  others.min_by(id => plan.squared_distance(meter, id)) else panic("there's only one transformer")
}

// One meter's fit with each of the town's meters.
pub fn likeness(wiggles: Lines, meter: MeterId, slots: [Slot]) -> List<Fit?> {
  wiggles.map(other => trusted_fit(wiggles[meter], other, slots))
}

// The next meter that's worth a look, going round the town from `current`.
pub fn next_lead(findings: Findings, current: MeterId) -> MeterId? {
  others = meters[current + 1..] + meters[..current]
  suggested = others.first_where(meter => findings[meter]?.verdict is some(:move(_)))
  if suggested is not none { return suggested }
  others.first_where(
    meter => findings[meter]?.verdict
      is some(:too_far(_) | :week_disagrees(_, _) | :unclear | :too_few)
  )
}
