// Examines every meter on the brushed streets, over the brushed hours.
import ./matching { Finding, GroupLines, examine, trusted_fit }
import ./plan { MeterId, Street, TransformerId, is_nearby, meters, street_of, transformers }
import ./records { Move, Records, members }
import ./series { Fit }
import ./week { Slot }
import ./wiggles { Lines, group_line }

// What the meters are compared with: a line for each transformer, and for each meter the line of
// the others in its recorded group. These don't depend on the hours, so a drag needn't redo them.
pub data Witnesses { groups: GroupLines, peers: Lines }

pub fn witnesses(wiggles: Lines, records: Records, streets: [Street]) -> Witnesses {
  Witnesses {
    groups: transformers.map(id => group_line(wiggles, on_streets(members(records, id), streets))),
    peers: meters.map(meter => group_line(wiggles, peers_of(meter, records, streets))),
  }
}

pub fn on_streets(group: [MeterId], streets: [Street]) -> List<MeterId> {
  group.filter(meter => streets.has(street_of(meter)))
}

pub fn peers_of(meter: MeterId, records: Records, streets: [Street]) -> List<MeterId> {
  // A meter never vouches for its own record.
  claim not result.has(meter)
  claim every peer in result { records[peer] == records[meter] }

  on_streets(members(records, records[meter]), streets).filter(peer => peer != meter)
}

// A finding for each meter, or none for one that's off the brushed streets.
pub type Findings = List<Finding?> where it.size == plan.meter_count

pub fn survey(
  wiggles: Lines,
  records: Records,
  witnesses: Witnesses,
  streets: [Street],
  slots: [Slot],
) -> Findings {
  // Each meter is judged by its own readings and its own record.
  claim every meter: MeterId {
    if result[meter] is some(finding) and finding.verdict is :move(to) {
      to.transformer != records[meter]
        and is_nearby(meter, to.transformer)
        and matching.is_backed_by_readings(
          wiggles[meter],
          witnesses.peers[meter],
          witnesses.groups[to.transformer],
          slots,
        )
    }
  }

  meters.map(meter => {
    if not streets.has(street_of(meter)) { return none }
    (wiggle, peers) = (wiggles[meter], witnesses.peers[meter])
    some(examine(meter, records[meter], wiggle, peers, witnesses.groups, slots))
  })
}

pub fn suggestion(findings: Findings, meter: MeterId) -> Move? {
  :move(to) = (try findings[meter]).verdict else return none
  Move { meter, to: to.transformer }
}

pub fn suggestions(findings: Findings) -> List<Move> {
  claim every move in result {
    findings[move.meter] is some(finding)
      and finding.verdict is :move(to)
      and to.transformer == move.to
  }

  meters.filter_map(meter => suggestion(findings, meter))
}

// The other transformer that's most worth comparing a meter with.
pub fn strongest_rival(
  meter: MeterId,
  recorded: TransformerId,
  finding: Finding?,
) -> TransformerId {
  if finding?.verdict is some(:move(best) | :too_far(best)) { return best.transformer }
  measured = (finding?.comparisons else []).filter(other => other.has_enough_readings())
  nearby = measured.filter(other => is_nearby(meter, other.transformer))
  if nearby.max_by(other => other.rank()) is some(best) { return best.transformer }
  others = transformers.filter(id => id != recorded)
  others.min_by(id => plan.squared_distance(meter, id)) else panic("there's only one transformer")
}

// One meter's fit with each of the town's meters.
pub fn likeness(wiggles: Lines, meter: MeterId, slots: [Slot]) -> List<Fit?> {
  wiggles.map(other => trusted_fit(wiggles[meter], other, slots))
}

// The next meter that's worth a look, going round the town from `current`.
pub fn next_lead(findings: Findings, current: MeterId) -> MeterId? {
  others = meters[current + 1..] + meters[..current]
  suggested = others.first_where(meter => findings[meter]?.verdict is some(:move(_)))
  if suggested is not none { return suggested }
  others.first_where(meter => findings[meter]?.verdict is some(:too_far(_) | :unclear | :too_few))
}
