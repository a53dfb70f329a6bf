// What each meter is compared with: the average wiggle of the other homes on each transformer.
import ./lemmas { filter_twice }
import ./matching { Finding, GroupLines, Verdict, examine }
import ./plan { MeterId, Street, TransformerId, meters, street_of, transformers }
import ./records { Records, members }
import ./rulebook { Facts, line_of, witnesses_for }
import ./series { Series }
import ./week { Slot, all_week, slot_count }
import ./wiggles { Lines, group_line }

part proofs/witnesses

// A line for each transformer, and for each meter the line of the others in its recorded group.
// These don't depend on the hours, so a drag needn't redo them. They carry what they were made
// from, so that they can't be used with other records or streets. `week` is each meter's finding
// over every hour and every street, which no brush changes.
pub type Witnesses {
  pub readonly wiggles: Lines,
  pub readonly records: Records,
  pub readonly streets: List<Street>,
  pub readonly groups: GroupLines,
  pub readonly peers: Lines,
  pub readonly week: WeekFindings,
}
  claim every id: TransformerId {
    @groups[id] == line_of(@wiggles, @records, @streets, id, none)
  }
  claim every meter: MeterId {
    @peers[meter] == line_of(@wiggles, @records, @streets, @records[meter], meter)
  }
  // The lines of every street were worked out too, so the claims can speak of them.
  claim every id: TransformerId {
    line_of(@wiggles, @records, Street.all, id, none).size == slot_count
  }
  claim every meter: MeterId {
    line_of(@wiggles, @records, Street.all, @records[meter], meter).size == slot_count
  }
  claim every meter: MeterId { @week_facts().bears_out(meter, @week[meter]) }
  claim every meter: MeterId {
    if @streets == Street.all {
      @week[meter]
        == examine(meter, @records[meter], @wiggles[meter], @peers[meter], @groups, all_week)
    }
  }

pub type WeekFindings = List<Finding> where it.size == plan.meter_count

// The witnesses on every street.
pub fn Witnesses.new(wiggles: Lines, records: Records) -> Witnesses {
  claim result.wiggles == wiggles and result.records == records and result.streets == Street.all

  groups = group_lines(wiggles, records, Street.all)
  peers = peer_lines(wiggles, records, Street.all)
  week = meters.map(meter => {
    examine(meter, records[meter], wiggles[meter], peers[meter], groups, all_week)
  })

  spec facts = Facts { wiggles, records, streets: Street.all, slots: all_week }
  prove every meter: MeterId { facts.bears_out(meter, week[meter]) } by {
    examine_goes_by_the_lines(facts, meter, peers[meter], groups)
  }

  Witnesses { wiggles, records, streets: Street.all, groups, peers, week }
}

// Narrows the witnesses on every street down to those on these streets.
pub fn Witnesses.on(self, streets: [Street]) -> Witnesses {
  require @streets == Street.all
  claim result.wiggles == @wiggles and result.records == @records and result.streets == streets

  if streets == @streets { return self }
  groups = group_lines(@wiggles, @records, streets)
  peers = peer_lines(@wiggles, @records, streets)
  Witnesses { ..self, streets, groups, peers }
}

fn group_lines(wiggles: Lines, records: Records, streets: [Street]) -> GroupLines {
  claim every id: TransformerId { result[id] == line_of(wiggles, records, streets, id, none) }

  transformers.map(id => group_line(wiggles, homes_on(id, records, streets)))
}

fn peer_lines(wiggles: Lines, records: Records, streets: [Street]) -> Lines {
  claim every meter: MeterId {
    result[meter] == line_of(wiggles, records, streets, records[meter], meter)
  }

  meters.map(meter => group_line(wiggles, peers_of(meter, records, streets)))
}

pub fn on_streets(group: [MeterId], streets: [Street]) -> List<MeterId> {
  group.filter(meter => streets.has(street_of(meter)))
}

pub fn homes_on(id: TransformerId, records: Records, streets: [Street]) -> List<MeterId> {
  claim result == witnesses_for(records, streets, id, none)

  proof filter_twice(meters, meter => records[meter] == id, meter => streets.has(street_of(meter)))
  on_streets(members(records, id), streets)
}

pub fn peers_of(meter: MeterId, records: Records, streets: [Street]) -> List<MeterId> {
  claim result == witnesses_for(records, streets, records[meter], meter)

  // A meter never vouches for its own record.
  claim not result.has(meter)
  claim every peer in result { records[peer] == records[meter] }

  proof filter_twice(
    meters,
    peer => records[peer] == records[meter] and streets.has(street_of(peer)),
    peer => peer != meter,
  )
  homes_on(records[meter], records, streets).filter(peer => peer != meter)
}

// What the rulebook goes by, for these witnesses over some hours.
pub spec fn Witnesses.facts(self, slots: [Slot]) -> Facts {
  Facts { wiggles: @wiggles, records: @records, streets: @streets, slots }
}

pub spec fn Witnesses.week_facts(self) -> Facts {
  Facts { wiggles: @wiggles, records: @records, streets: Street.all, slots: all_week }
}

// What the brushed streets and these hours say of a meter, before the whole week has its say.
pub fn Witnesses.finding_alone(self, meter: MeterId, slots: [Slot]) -> Finding {
  claim @facts(slots).bears_out(meter, result)

  proof examine_goes_by_the_lines(@facts(slots), meter, @peers[meter], @groups)
  examine(meter, @records[meter], @wiggles[meter], @peers[meter], @groups, slots)
}

// What the readings say of a meter over every hour and every street.
pub fn Witnesses.week_verdict(self, meter: MeterId) -> Verdict {
  claim (result is :fits) == @week_facts().fits_record(meter)
  claim (result is :move(_) | :too_far(_)) == @week_facts().has_better_match(meter)

  @week[meter].verdict
}

// Whether these streets and hours pass one meter's record, whichever streets are brushed now.
pub fn Witnesses.fits_under(self, meter: MeterId, streets: [Street], slots: [Slot]) -> Bool {
  spec facts = Facts { ..@facts(slots), streets }
  claim result == (streets.has(street_of(meter)) and facts.fits_record(meter))

  if not streets.has(street_of(meter)) { return false }
  groups = group_lines(@wiggles, @records, streets)
  peers = group_line(@wiggles, peers_of(meter, @records, streets))
  examine(meter, @records[meter], @wiggles[meter], peers, groups, slots).verdict is :fits
}
