// What's saved: the town that's being audited, and the moves that have been accepted in it. A tab
// may have missed what another tab saved, so each change says what that tab was showing, and is
// refused if that's out of date.
import json { Json }
import ./plan { MeterId, Street, TransformerId }
import ./records { Move, Records, after }
import ./survey { Witnesses, fits_record, passes_rule }
import ./week { DayPart, Span, all_week }

// Other files can't write the fields, so every change is made here.
pub type Work { pub readonly town_number: u32 = 1, pub readonly moves: List<Move> = [] }
  // Only `accept` can add a move, or alter one.
  claim every method except [accept] { (old @moves).starts_with(@moves) }

pub Work is Json

pub fn Work.new() -> Work { Work {} }

// What a tab shows: a town with its original records, and the evidence under the brush.
pub data Shown {
  town_number: u32,
  original: Records,
  witnesses: read Witnesses,
  span: Span,
  day_part: DayPart,
}

// Adds the move that's suggested for a meter, and returns it.
pub fn Work.accept(edit self, shown: Shown, meter: MeterId) -> Move? {
  spec records = after(shown.original, old @moves)
  spec is_current = old @town_number == shown.town_number and shown.witnesses.records == records
  spec slots = shown.span.slots(shown.day_part)

  claim @town_number == old @town_number
  claim if result is some(move) { @moves == old @moves + [move] } else { @moves == old @moves }

  // The move passes the rule in this town, on the records that the saved moves give.
  claim if result is some(move) {
    is_current
      and move.meter == meter
      and passes_rule(shown.witnesses.wiggles, records, shown.witnesses.streets, slots, move)
  }

  // Whatever is brushed, a meter that fits its record over the whole week stays where it is.
  claim if result is not none {
    not fits_record(shown.witnesses.wiggles, records, Street.all, all_week, meter)
  }

  // Of the moves that pass, it's the one that's suggested.
  claim if result is some(move) {
    shown.witnesses.finding(meter, slots) is some(finding)
      and finding.verdict is :move(to)
      and to.transformer == move.to
  }

  // It always changes a record, and the same move is never saved twice running.
  claim if result is some(move) { records[meter] != move.to and (old @moves).last() != move }

  // A tab that's up to date is refused only if no move passes, or the record fits all week.
  claim every to: TransformerId {
    if is_current and shown.witnesses.allows(Move { meter, to }, slots) { result is not none }
  }

  if @town_number != shown.town_number { return none }
  if shown.witnesses.records != after(shown.original, @moves) { return none }
  finding = try shown.witnesses.finding(meter, shown.span.slots(shown.day_part))
  :move(to) = finding.verdict else return none
  move = Move { meter, to: to.transformer }
  @moves.push(move)
  move
}

// Takes back the last move, and returns it.
pub fn Work.undo(edit self, seen: Work) -> Move? {
  claim (result is not none) == (old self == seen and not seen.moves.is_empty())
  claim @town_number == old @town_number
  claim if result is some(move) { @moves + [move] == old @moves } else { @moves == old @moves }

  if self != seen { return none }
  @moves.pop()
}

// Throws the moves away, and goes on to the next town.
pub fn Work.open_next_town(edit self, seen: Work) -> Bool {
  claim result == (old self == seen)
  claim if result {
    @moves.is_empty() and @town_number != seen.town_number
  } else {
    self == old self
  }

  if self != seen { return false }
  self = Work { town_number: @town_number +% 1 }
  true
}
