// Examines every meter on the brushed streets, over the brushed hours.
import ./lemmas { filter_twice }
import ./matching { Finding, GroupLines, Verdict, examine, reconcile, trusted_fit }
import ./plan { MeterId, Street, TransformerId, meters, street_of, transformers }
import ./records { Move, Records, members }
import ./series { Series }
import ./week { Slot, all_week, slot_count }
import ./wiggles { Lines, group_line }

part proofs/survey

// What the meters are compared with: a line for each transformer, and for each meter the line of
// the others in its recorded group. These don't depend on the hours, so a drag needn't redo them.
// They carry what they were made from, so that they can't be used with other records or streets.
// `week` is each meter's finding over every hour and every street, which no brush changes.
pub type Witnesses {
  pub readonly wiggles: Lines,
  pub readonly records: Records,
  pub readonly streets: List<Street>,
  groups: GroupLines,
  peers: Lines,
  week: WeekFindings,
}
  claim every id: TransformerId {
    @groups[id] == line_of(@wiggles, @records, @streets, id, none)
  }
  claim every meter: MeterId {
    @peers[meter] == line_of(@wiggles, @records, @streets, @records[meter], meter)
  }
  // The lines of every street were worked out too, so the claims can speak of them.
  claim every id: TransformerId {
    line_of(@wiggles, @records, Street.all, id, none).size == slot_count
  }
  claim every meter: MeterId {
    line_of(@wiggles, @records, Street.all, @records[meter], meter).size == slot_count
  }
  claim every meter: MeterId {
    is_finding_for(@week[meter], @wiggles, @records, Street.all, all_week, meter)
  }
  claim every meter: MeterId {
    if @streets == Street.all {
      @week[meter]
        == examine(meter, @records[meter], @wiggles[meter], @peers[meter], @groups, all_week)
    }
  }

type WeekFindings = List<Finding> where it.size == plan.meter_count

// The homes that stand for a transformer are those that are recorded on it, and on a brushed
// street. The meter that's being judged doesn't vouch for itself.
pub spec fn standing_for(
  records: Records,
  streets: [Street],
  id: TransformerId,
  judged: MeterId?,
) -> [MeterId] {
  meters.filter(meter => records[meter] == id and streets.has(street_of(meter)) and judged != meter)
}

pub spec fn line_of(
  wiggles: Lines,
  records: Records,
  streets: [Street],
  id: TransformerId,
  judged: MeterId?,
) -> Series {
  opaque

  group_line(wiggles, standing_for(records, streets, id, judged))
}

// The witnesses on every street.
pub fn witnesses(wiggles: Lines, records: Records) -> Witnesses {
  claim result.wiggles == wiggles and result.records == records and result.streets == Street.all

  groups = group_lines(wiggles, records, Street.all)
  peers = peer_lines(wiggles, records, Street.all)
  week = meters.map(meter => {
    examine(meter, records[meter], wiggles[meter], peers[meter], groups, all_week)
  })

  prove every meter: MeterId {
    is_finding_for(week[meter], wiggles, records, Street.all, all_week, meter)
  } by {
    examine_goes_by_the_lines(wiggles, records, Street.all, all_week, meter, peers[meter], groups)
  }

  Witnesses { wiggles, records, streets: Street.all, groups, peers, week }
}

// Narrows the witnesses on every street down to those on these streets.
pub fn Witnesses.on(self, streets: [Street]) -> Witnesses {
  require @streets == Street.all
  claim result.wiggles == @wiggles and result.records == @records and result.streets == streets

  if streets == @streets { return self }
  groups = group_lines(@wiggles, @records, streets)
  peers = peer_lines(@wiggles, @records, streets)
  Witnesses { ..self, streets, groups, peers }
}

fn group_lines(wiggles: Lines, records: Records, streets: [Street]) -> GroupLines {
  claim every id: TransformerId { result[id] == line_of(wiggles, records, streets, id, none) }

  transformers.map(id => group_line(wiggles, homes_on(id, records, streets)))
}

fn peer_lines(wiggles: Lines, records: Records, streets: [Street]) -> Lines {
  claim every meter: MeterId {
    result[meter] == line_of(wiggles, records, streets, records[meter], meter)
  }

  meters.map(meter => group_line(wiggles, peers_of(meter, records, streets)))
}

pub fn on_streets(group: [MeterId], streets: [Street]) -> List<MeterId> {
  group.filter(meter => streets.has(street_of(meter)))
}

pub fn homes_on(id: TransformerId, records: Records, streets: [Street]) -> List<MeterId> {
  claim result == standing_for(records, streets, id, none)

  proof filter_twice(meters, meter => records[meter] == id, meter => streets.has(street_of(meter)))
  on_streets(members(records, id), streets)
}

pub fn peers_of(meter: MeterId, records: Records, streets: [Street]) -> List<MeterId> {
  claim result == standing_for(records, streets, records[meter], meter)

  // A meter never vouches for its own record.
  claim not result.has(meter)
  claim every peer in result { records[peer] == records[meter] }

  proof filter_twice(
    meters,
    peer => records[peer] == records[meter] and streets.has(street_of(peer)),
    peer => peer != meter,
  )
  homes_on(records[meter], records, streets).filter(peer => peer != meter)
}

// The whole rule for a move, from the wiggles, the records and the brush.
pub spec fn passes_rule(
  wiggles: Lines,
  records: Records,
  streets: [Street],
  slots: [Slot],
  move: Move,
) -> Bool {
  streets.has(street_of(move.meter))
    and move.to != records[move.meter]
    and plan.squared_distance(move.meter, move.to) <= 100 * 100
    and matching.is_backed_by_readings(
      wiggles[move.meter],
      line_of(wiggles, records, streets, records[move.meter], move.meter),
      line_of(wiggles, records, streets, move.to, none),
      slots,
    )
}

// Whether another transformer, however far away, fits a meter clearly better than its record does.
spec fn is_better_match(
  wiggles: Lines,
  records: Records,
  streets: [Street],
  slots: [Slot],
  meter: MeterId,
  other: TransformerId,
) -> Bool {
  other != records[meter]
    and matching.is_backed_by_readings(
      wiggles[meter],
      line_of(wiggles, records, streets, records[meter], meter),
      line_of(wiggles, records, streets, other, none),
      slots,
    )
}

pub spec fn has_better_match(
  wiggles: Lines,
  records: Records,
  streets: [Street],
  slots: [Slot],
  meter: MeterId,
) -> Bool {
  any other: TransformerId {
    is_better_match(wiggles, records, streets, slots, meter, other)
  }
}

// Whether a meter fits the rest of its recorded group well, and has no better match.
pub spec fn fits_record(
  wiggles: Lines,
  records: Records,
  streets: [Street],
  slots: [Slot],
  meter: MeterId,
) -> Bool {
  rest = line_of(wiggles, records, streets, records[meter], meter)
  trusted_fit(wiggles[meter], rest, slots) is some(own)
    and own >= 70
    and not has_better_match(wiggles, records, streets, slots, meter)
}

// Whether a finding says what these streets and hours show, taken by themselves.
spec fn is_finding_for(
  finding: Finding,
  wiggles: Lines,
  records: Records,
  streets: [Street],
  slots: [Slot],
  meter: MeterId,
) -> Bool {
  rest = line_of(wiggles, records, streets, records[meter], meter)
  finding.fit == trusted_fit(wiggles[meter], rest, slots)
    and (finding.verdict is :fits) == fits_record(wiggles, records, streets, slots, meter)
    and (finding.verdict is :move(_) | :too_far(_))
      == has_better_match(wiggles, records, streets, slots, meter)
}

pub spec fn Witnesses.allows(self, move: Move, slots: [Slot]) -> Bool {
  passes_rule(@wiggles, @records, @streets, slots, move)
    and not fits_record(@wiggles, @records, Street.all, all_week, move.meter)
}

// How well a meter fits the transformer that a move would send it to.
pub spec fn Witnesses.fit_after(self, move: Move, slots: [Slot]) -> Int {
  matching.shared_fit(
    @wiggles[move.meter],
    line_of(@wiggles, @records, @streets, @records[move.meter], move.meter),
    line_of(@wiggles, @records, @streets, move.to, none),
    slots,
  )
}

// It's none for a meter that's off the brushed streets.
pub fn Witnesses.finding(self, meter: MeterId, slots: [Slot]) -> Finding? {
  claim (result is none) == not @streets.has(street_of(meter))

  // Whatever is suggested passes the rule.
  claim if result is some(finding) and finding.verdict is :move(to) {
    @allows(Move { meter, to: to.transformer }, slots)
  }

  // And it comes with the figures that passed.
  claim if result is some(finding) and finding.verdict is :move(to) {
    matching.is_measured(
      to,
      @wiggles[meter],
      line_of(@wiggles, @records, @streets, @records[meter], meter),
      line_of(@wiggles, @records, @streets, to.transformer, none),
      slots,
    )
  }

  // If any move passes it, and the week has no objection, one is suggested that fits at least as
  // well.
  claim every other: TransformerId {
    if @allows(Move { meter, to: other }, slots) {
      result is some(finding)
        and finding.verdict is :move(to)
        and @fit_after(Move { meter, to: other }, slots)
          <= @fit_after(Move { meter, to: to.transformer }, slots)
    }
  }

  // A record is passed as right only on a good fit with the rest of its group.
  claim if result is some(finding) and finding.verdict is :fits {
    rest = line_of(@wiggles, @records, @streets, @records[meter], meter)
    trusted_fit(@wiggles[meter], rest, slots) is some(own) and own >= 70
  }

  // And only if no other transformer fits clearly better, however far away it is.
  claim every other: TransformerId {
    if other != @records[meter] and result is some(finding) and finding.verdict is :fits {
      not matching.is_backed_by_readings(
        @wiggles[meter],
        line_of(@wiggles, @records, @streets, @records[meter], meter),
        line_of(@wiggles, @records, @streets, other, none),
        slots,
      )
    }
  }

  // Whatever is brushed, a record that fits over the whole week is never called wrong.
  claim if fits_record(@wiggles, @records, Street.all, all_week, meter) {
    result?.verdict is not some(:move(_) | :too_far(_))
  }

  // Nor is a record passed while the whole week finds a clearly better transformer.
  claim if has_better_match(@wiggles, @records, Street.all, all_week, meter) {
    result?.verdict is not some(:fits)
  }

  // The week disagrees in just those two cases.
  claim if result is some(finding) {
    (finding.verdict is :week_disagrees(_, _))
      == ((has_better_match(@wiggles, @records, @streets, slots, meter)
          and fits_record(@wiggles, @records, Street.all, all_week, meter))
        or (fits_record(@wiggles, @records, @streets, slots, meter)
          and has_better_match(@wiggles, @records, Street.all, all_week, meter)))
  }

  // It then gives the week's own fit with the recorded group.
  claim if result?.verdict is some(:week_disagrees(_, week_fit)) {
    rest = line_of(@wiggles, @records, Street.all, @records[meter], meter)
    week_fit == trusted_fit(@wiggles[meter], rest, all_week)
  }

  // The figures are always the brush's, and so is any other verdict.
  claim if result is some(finding) {
    alone = examine(meter, @records[meter], @wiggles[meter], @peers[meter], @groups, slots)
    finding.shared == alone.shared
      and finding.fit == alone.fit
      and finding.comparisons == alone.comparisons
      and (finding.verdict is :week_disagrees(_, _) or finding.verdict == alone.verdict)
  }

  if not @streets.has(street_of(meter)) { return none }

  // With nothing brushed, the work has been done already.
  if @streets == Street.all and slots == all_week { return @week[meter] }
  brushed = examine(meter, @records[meter], @wiggles[meter], @peers[meter], @groups, slots)
  Finding { ..brushed, verdict: reconcile(brushed.verdict, @week[meter]) }
}

// What the readings say of a meter over every hour and every street.
pub fn Witnesses.week_verdict(self, meter: MeterId) -> Verdict {
  claim (result is :fits) == fits_record(@wiggles, @records, Street.all, all_week, meter)
  claim (result is :move(_) | :too_far(_))
    == has_better_match(@wiggles, @records, Street.all, all_week, meter)

  @week[meter].verdict
}

// Whether these streets and hours pass one meter's record, whichever streets are brushed now.
pub fn Witnesses.fits_under(self, meter: MeterId, streets: [Street], slots: [Slot]) -> Bool {
  claim result
    == (streets.has(street_of(meter)) and fits_record(@wiggles, @records, streets, slots, meter))

  if not streets.has(street_of(meter)) { return false }
  groups = group_lines(@wiggles, @records, streets)
  peers = group_line(@wiggles, peers_of(meter, @records, streets))
  examine(meter, @records[meter], @wiggles[meter], peers, groups, slots).verdict is :fits
}

// A finding for each meter, or none for one that's off the brushed streets.
pub type Findings = List<Finding?> where it.size == plan.meter_count

pub fn survey(witnesses: Witnesses, slots: [Slot]) -> Findings {
  claim every meter: MeterId { result[meter] == witnesses.finding(meter, slots) }

  // Each meter is judged by its own readings and its own record.
  claim every meter: MeterId {
    if result[meter] is some(finding) and finding.verdict is :move(to) {
      witnesses.allows(Move { meter, to: to.transformer }, slots)
    }
  }

  meters.map(meter => witnesses.finding(meter, slots))
}

pub fn suggestion(findings: Findings, meter: MeterId) -> Move? {
  claim if findings[meter] is some(finding) and finding.verdict is :move(to) {
    result == Move { meter, to: to.transformer }
  } else {
    result is none
  }

  :move(to) = (try findings[meter]).verdict else return none
  Move { meter, to: to.transformer }
}

pub fn suggestions(findings: Findings) -> List<Move> {
  claim every move in result {
    findings[move.meter] is some(finding)
      and finding.verdict is :move(to)
      and to.transformer == move.to
  }

  // None is left off the list.
  claim every meter: MeterId {
    if suggestion(findings, meter) is some(move) { result.has(move) }
  }

  meters.filter_map(meter => suggestion(findings, meter))
}
