// An audit is all that's saved: a town's number, and its log. A tab may have missed what another
// tab saved, so each change says what that tab was showing, and is refused if that's out of date.
import json { Json }
import ./brushes { Brush }
import ./logbook { Evidence, Row, applied, can_take_back, can_visit }
import ./matching { Comparison }
import ./plan { MeterId, TransformerId }
import ./progress { conclusion }
import ./records { Move, Records }
import ./rulebook { Facts }
import ./survey
import ./witnesses { Witnesses }

// Other files can't write the fields, so every change is made here.
pub type Audit { pub readonly town_number: u32 = 1, pub readonly log: List<Row> = [] }
  // No town gets a fourth visit, and a visit is the last word on its home.
  claim @log.count(row => row.basis is :visit) <= 3
  // allow(slow-guard): the inner loop runs only for a visit, so three times at most.
  claim every at in 0..@log.size {
    @log[at].basis is not :visit
      or every later in at + 1..@log.size { @log[later].meter != @log[at].meter }
  }
  // Every visit stands for as long as its town does.
  claim every method except [open_new_town] {
    every row in old @log { row.basis is not :visit or @log.has(row) }
  }
  // Only `accept` and `send_crew` can add a row, and nothing can alter one.
  claim every method except [accept, send_crew, take_back] { (old @log).starts_with(@log) }
  claim every method except [accept, send_crew] {
    every row in @log { (old @log).has(row) }
  }

// Earlier versions of the page saved only moves, and those read as rows.
pub Audit is Json { log as "moves" }

pub fn Audit.new() -> Audit { Audit {} }

// What a tab shows: an audit, its town's original records, the brush, and the witnesses on its
// streets. Those are passed in, since the tab has worked them out already.
pub data Shown { audit: Audit, original: Records, brush: Brush, witnesses: read Witnesses }
  where witnesses.streets == brush.streets

// Whether `evidence` has the brush that's shown, and the figures that it gives for a move.
spec fn Shown.gives(self, evidence: Evidence, move: Move) -> Bool {
  Evidence { brush, distance, shared, fit, recorded_fit } = evidence
  figures = Comparison { transformer: move.to, shared, fit, recorded_fit }
  brush == @brush
    and distance == plan.distance(move.meter, move.to)
    and @witnesses.facts(@brush.slots()).measures(move.meter, figures)
}

// Adds a row for the move that's suggested for a meter, and returns it.
pub fn Audit.accept(edit self, shown: Shown, meter: MeterId) -> Row? {
  spec records = applied(shown.original, old @log)
  spec is_current = old self == shown.audit and shown.witnesses.records == records
  spec slots = shown.brush.slots()
  spec facts = Facts { ..shown.witnesses.facts(slots), records }
  spec is_done = conclusion(shown.witnesses, old @log, meter) is not none

  claim @town_number == old @town_number
  claim if result is some(row) { @log == old @log + [row] } else { @log == old @log }

  // The move passes the rule in this town, on the records that the saved log gives.
  claim if result is some(row) {
    is_current and row.meter == meter and facts.allows(row.move())
  }

  // Whatever is brushed, a meter that fits its record over the whole week stays where it is.
  claim if result is not none { not facts.whole_week().fits_record(meter) }

  // So does one that's done.
  claim if result is not none { not is_done }

  // Of the moves that pass, it's the one that's suggested.
  claim if result is some(row) {
    survey.finding(shown.witnesses, meter, slots) is some(finding)
      and finding.verdict is :move(to)
      and to.transformer == row.to
  }

  // It always changes a record, and the same move is never saved twice running.
  claim if result is some(row) {
    records[meter] != row.to and (old @log).last()?.move() != row.move()
  }

  // The row keeps the brush and the figures that passed.
  claim if result is some(row) {
    row.basis is :evidence(kept) and shown.gives(kept, row.move())
  }

  // So nobody who reads the log finds a move beside figures that wouldn't allow it.
  claim if result?.basis is some(:evidence(kept)) {
    (kept.fit, kept.recorded_fit) is (some(fit), some(recorded_fit))
      and kept.shared >= 48
      and fit >= 70
      and fit >= recorded_fit + 20
  }

  // A tab that's up to date is refused only for those reasons, or if no move passes.
  claim every to: TransformerId {
    if is_current and facts.allows(Move { meter, to }) { result is not none or is_done }
  }

  if self != shown.audit { return none }
  if shown.witnesses.records != applied(shown.original, @log) { return none }
  finding = survey.finding(shown.witnesses, meter, shown.brush.slots())
  prove finding?.verdict is some(:move(_))
    or every other: TransformerId { not facts.allows(Move { meter, to: other }) }

  :move(to) = (try finding).verdict else return none
  if conclusion(shown.witnesses, @log, meter) is not none { return none }
  prove every earlier in @log { earlier.basis is not :visit or earlier.meter != meter }

  evidence = Evidence {
    brush: shown.brush,
    distance: plan.distance(meter, to.transformer),
    shared: to.shared,
    fit: to.fit,
    recorded_fit: to.recorded_fit,
  }

  row = Row { meter, to: to.transformer, basis: :evidence(evidence) }
  @log.push(row)
  row
}

// Adds a row for a visit, which puts a meter where the real wiring has it.
pub fn Audit.send_crew(edit self, seen: Audit, meter: MeterId, actual: Records) -> Bool {
  claim result == (old self == seen and can_visit(seen.log, meter))
  claim @town_number == old @town_number
  claim if result {
    @log == old @log + [Row { meter, to: actual[meter], basis: :visit }]
  } else {
    @log == old @log
  }

  if self != seen or not can_visit(@log, meter) { return false }
  @log.push(Row { meter, to: actual[meter], basis: :visit })
  true
}

// Whatever else has been done, a visited home is recorded where the crew found it.
pub proof fn visited_homes_stay(audit: Audit, original: Records, at: Int) {
  require 0 <= at < audit.log.size and audit.log[at].basis is :visit
  claim applied(original, audit.log)[audit.log[at].meter] == audit.log[at].to
}

// Removes one move from the log, and returns it.
pub fn Audit.take_back(edit self, seen: Audit, at: Int) -> Row? {
  claim (result is not none) == (old self == seen and can_take_back(seen.log, at))
  claim @town_number == old @town_number
  claim if result is some(row) {
    row == (old @log)[at] and @log == (old @log)[..at] + (old @log)[at + 1..]
  } else {
    @log == old @log
  }

  if self != seen or not can_take_back(@log, at) { return none }
  @log.remove(at)
}

// Takes back the last row if it's a move, and returns it.
pub fn Audit.undo(edit self, seen: Audit) -> Row? {
  claim (result is not none)
    == (old self == seen and seen.log.last() is some(last) and last.basis is not :visit)
  claim @town_number == old @town_number
  claim if result is some(row) { @log + [row] == old @log } else { @log == old @log }

  @take_back(seen, seen.log.size - 1)
}

// Throws the log away, and goes on to the next town.
pub fn Audit.open_new_town(edit self, seen: Audit) -> Bool {
  claim result == (old self == seen)
  claim if result { @log.is_empty() and @town_number != seen.town_number } else { self == old self }

  if self != seen { return false }
  self = Audit { town_number: @town_number +% 1 }
  true
}
