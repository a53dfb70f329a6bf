// Examines every meter on the brushed streets, over the brushed hours.
import ./lemmas { filter_twice }
import ./matching { Finding, GroupLines, Verdict, examine, reconcile }
import ./plan { MeterId, Street, TransformerId, meters, street_of, transformers }
import ./records { Move, Records, members }
import ./rulebook { Facts, line_of, witnesses_for }
import ./series { Series }
import ./week { Slot, all_week, slot_count }
import ./wiggles { Lines, group_line }

part proofs/survey

// What the meters are compared with: a line for each transformer, and for each meter the line of
// the others in its recorded group. These don't depend on the hours, so a drag needn't redo them.
// They carry what they were made from, so that they can't be used with other records or streets.
// `week` is each meter's finding over every hour and every street, which no brush changes.
pub type Witnesses {
  pub readonly wiggles: Lines,
  pub readonly records: Records,
  pub readonly streets: List<Street>,
  groups: GroupLines,
  peers: Lines,
  week: WeekFindings,
}
  claim every id: TransformerId {
    @groups[id] == line_of(@wiggles, @records, @streets, id, none)
  }
  claim every meter: MeterId {
    @peers[meter] == line_of(@wiggles, @records, @streets, @records[meter], meter)
  }
  // The lines of every street were worked out too, so the claims can speak of them.
  claim every id: TransformerId {
    line_of(@wiggles, @records, Street.all, id, none).size == slot_count
  }
  claim every meter: MeterId {
    line_of(@wiggles, @records, Street.all, @records[meter], meter).size == slot_count
  }
  claim every meter: MeterId { @week_facts().bears_out(meter, @week[meter]) }
  claim every meter: MeterId {
    if @streets == Street.all {
      @week[meter]
        == examine(meter, @records[meter], @wiggles[meter], @peers[meter], @groups, all_week)
    }
  }

type WeekFindings = List<Finding> where it.size == plan.meter_count

// The witnesses on every street.
pub fn witnesses(wiggles: Lines, records: Records) -> Witnesses {
  claim result.wiggles == wiggles and result.records == records and result.streets == Street.all

  groups = group_lines(wiggles, records, Street.all)
  peers = peer_lines(wiggles, records, Street.all)
  week = meters.map(meter => {
    examine(meter, records[meter], wiggles[meter], peers[meter], groups, all_week)
  })

  spec facts = Facts { wiggles, records, streets: Street.all, slots: all_week }
  prove every meter: MeterId { facts.bears_out(meter, week[meter]) } by {
    examine_goes_by_the_lines(facts, meter, peers[meter], groups)
  }

  Witnesses { wiggles, records, streets: Street.all, groups, peers, week }
}

// Narrows the witnesses on every street down to those on these streets.
pub fn Witnesses.on(self, streets: [Street]) -> Witnesses {
  require @streets == Street.all
  claim result.wiggles == @wiggles and result.records == @records and result.streets == streets

  if streets == @streets { return self }
  groups = group_lines(@wiggles, @records, streets)
  peers = peer_lines(@wiggles, @records, streets)
  Witnesses { ..self, streets, groups, peers }
}

fn group_lines(wiggles: Lines, records: Records, streets: [Street]) -> GroupLines {
  claim every id: TransformerId { result[id] == line_of(wiggles, records, streets, id, none) }

  transformers.map(id => group_line(wiggles, homes_on(id, records, streets)))
}

fn peer_lines(wiggles: Lines, records: Records, streets: [Street]) -> Lines {
  claim every meter: MeterId {
    result[meter] == line_of(wiggles, records, streets, records[meter], meter)
  }

  meters.map(meter => group_line(wiggles, peers_of(meter, records, streets)))
}

pub fn on_streets(group: [MeterId], streets: [Street]) -> List<MeterId> {
  group.filter(meter => streets.has(street_of(meter)))
}

pub fn homes_on(id: TransformerId, records: Records, streets: [Street]) -> List<MeterId> {
  claim result == witnesses_for(records, streets, id, none)

  proof filter_twice(meters, meter => records[meter] == id, meter => streets.has(street_of(meter)))
  on_streets(members(records, id), streets)
}

pub fn peers_of(meter: MeterId, records: Records, streets: [Street]) -> List<MeterId> {
  claim result == witnesses_for(records, streets, records[meter], meter)

  // A meter never vouches for its own record.
  claim not result.has(meter)
  claim every peer in result { records[peer] == records[meter] }

  proof filter_twice(
    meters,
    peer => records[peer] == records[meter] and streets.has(street_of(peer)),
    peer => peer != meter,
  )
  homes_on(records[meter], records, streets).filter(peer => peer != meter)
}

// What the rulebook goes by, for these witnesses over some hours.
pub spec fn Witnesses.facts(self, slots: [Slot]) -> Facts {
  Facts { wiggles: @wiggles, records: @records, streets: @streets, slots }
}

pub spec fn Witnesses.week_facts(self) -> Facts {
  Facts { wiggles: @wiggles, records: @records, streets: Street.all, slots: all_week }
}

pub fn Witnesses.finding(self, meter: MeterId, slots: [Slot]) -> Finding? {
  spec brush = @facts(slots)
  spec week = @week_facts()

  // Only a meter on a brushed street is judged.
  claim (result is none) == not @streets.has(street_of(meter))

  // A move is suggested only if the rule allows it, and it comes with the figures that passed.
  claim if result?.verdict is some(:move(to)) {
    brush.allows(Move { meter, to: to.transformer }) and brush.measures(meter, to)
  }

  // If the rule allows any move, one is suggested that fits at least as well.
  claim every other: TransformerId {
    if brush.allows(Move { meter, to: other }) {
      result?.verdict is some(:move(to))
        and brush.fit_with(meter, other) <= brush.fit_with(meter, to.transformer)
    }
  }

  // "Fits its record" is said only of a meter that does.
  claim if result?.verdict is some(:fits) { brush.fits_record(meter) }

  // A brush can't overrule the whole week, either to call a record wrong or to pass it.
  claim if week.fits_record(meter) { result?.verdict is not some(:move(_) | :too_far(_)) }
  claim if week.has_better_match(meter) { result?.verdict is not some(:fits) }

  // "The week disagrees" just where the brush would have, and gives the week's own fit.
  claim if result is some(finding) {
    (finding.verdict is :week_disagrees(_, _)) == brush.is_at_odds_with_the_week(meter)
  }

  claim if result?.verdict is some(:week_disagrees(_, fit)) { fit == week.recorded_fit(meter) }

  // The figures are always the brush's, and so is any other verdict.
  claim if result is some(finding) {
    alone = examine(meter, @records[meter], @wiggles[meter], @peers[meter], @groups, slots)
    finding.shared == alone.shared
      and finding.fit == alone.fit
      and finding.comparisons == alone.comparisons
      and (finding.verdict is :week_disagrees(_, _) or finding.verdict == alone.verdict)
  }

  if not @streets.has(street_of(meter)) { return none }

  prove week.bears_out(meter, @week[meter])
  proof examine_goes_by_the_lines(brush, meter, @peers[meter], @groups)

  // With nothing brushed, the work has been done already.
  if @streets == Street.all and slots == all_week { return @week[meter] }
  brushed = examine(meter, @records[meter], @wiggles[meter], @peers[meter], @groups, slots)
  Finding { ..brushed, verdict: reconcile(brushed.verdict, @week[meter]) }
}

// What the readings say of a meter over every hour and every street.
pub fn Witnesses.week_verdict(self, meter: MeterId) -> Verdict {
  claim (result is :fits) == @week_facts().fits_record(meter)
  claim (result is :move(_) | :too_far(_)) == @week_facts().has_better_match(meter)

  @week[meter].verdict
}

// Whether these streets and hours pass one meter's record, whichever streets are brushed now.
pub fn Witnesses.fits_under(self, meter: MeterId, streets: [Street], slots: [Slot]) -> Bool {
  spec facts = Facts { ..@facts(slots), streets }
  claim result == (streets.has(street_of(meter)) and facts.fits_record(meter))

  if not streets.has(street_of(meter)) { return false }
  groups = group_lines(@wiggles, @records, streets)
  peers = group_line(@wiggles, peers_of(meter, @records, streets))
  examine(meter, @records[meter], @wiggles[meter], peers, groups, slots).verdict is :fits
}

// A finding for each meter, or none for one that's off the brushed streets.
pub type Findings = List<Finding?> where it.size == plan.meter_count

pub fn survey(witnesses: Witnesses, slots: [Slot]) -> Findings {
  claim every meter: MeterId { result[meter] == witnesses.finding(meter, slots) }

  // Each meter is judged by its own readings and its own record.
  claim every meter: MeterId {
    if result[meter] is some(finding) and finding.verdict is :move(to) {
      witnesses.facts(slots).allows(Move { meter, to: to.transformer })
    }
  }

  meters.map(meter => witnesses.finding(meter, slots))
}

pub fn suggestion(findings: Findings, meter: MeterId) -> Move? {
  claim if findings[meter] is some(finding) and finding.verdict is :move(to) {
    result == Move { meter, to: to.transformer }
  } else {
    result is none
  }

  :move(to) = (try findings[meter]).verdict else return none
  Move { meter, to: to.transformer }
}

pub fn suggestions(findings: Findings) -> List<Move> {
  claim every move in result {
    findings[move.meter] is some(finding)
      and finding.verdict is :move(to)
      and to.transformer == move.to
  }

  // None is left off the list.
  claim every meter: MeterId {
    if suggestion(findings, meter) is some(move) { result.has(move) }
  }

  meters.filter_map(meter => suggestion(findings, meter))
}
