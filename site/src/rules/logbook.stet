// The log of an audit: what was done to the records, oldest first, and why.
import json { Json }
import ./plan { MeterId, Street, TransformerId }
import ./records { Move, Records, after, last_sent }
import ./series { Fit }
import ./week { DayPart, Slot, Span }

pub data Brush { span: Span, day_part: DayPart, streets: List<Street> }

pub fn Brush.slots(self) -> List<Slot> { @span.slots(@day_part) }

// What a move's three tests read when it was accepted, and the brush that they were taken under.
pub data Evidence { brush: Brush, distance: Int, shared: Int, fit: Fit?, recorded_fit: Fit? }

// Earlier versions of the page saved moves without their evidence.
pub type Basis = not_kept | evidence(Evidence)

pub data Row { meter: MeterId, to: TransformerId, basis: Basis = :not_kept }
pub Row is Json

pub fn Row.move(self) -> Move { Move { meter: @meter, to: @to } }

pub fn applied(original: Records, log: [Row]) -> Records {
  // A home is where its latest row put it, or where it began if it has none.
  claim every meter: MeterId {
    result[meter] == last_sent(meter, original[meter], log.map(row => row.move()))
  }

  after(original, log.map(row => row.move()))
}

// The transformer that a row's home was recorded on until then.
pub fn origin(original: Records, log: [Row], at: Int) -> TransformerId {
  require 0 <= at < log.size

  meter = log[at].meter
  latest(log[..at], meter)?.to else original[meter]
}

pub fn latest(log: [Row], meter: MeterId) -> read Row? { log.last_where(row => row.meter == meter) }

// A later row for the same home was decided with this one in place.
pub fn can_take_back(log: [Row], at: Int) -> Bool {
  claim result
    == (0 <= at < log.size
      and every later in at + 1..log.size { log[later].meter != log[at].meter })

  0 <= at < log.size and log[at + 1..].all(later => later.meter != log[at].meter)
}
