// The log of an audit: what was done to the records, oldest first, and why.
import json { Json }
import ./brushes { Brush }
import ./plan { MeterId, TransformerId }
import ./records { Move, Records, after, last_sent }
import ./series { Fit }

// What a move's three tests read when it was accepted, and the brush that they were taken under.
pub data Evidence { brush: Brush, distance: Int, shared: Int, fit: Fit?, recorded_fit: Fit? }

// A row is a move unless it's a crew's visit. Earlier versions of the page kept no evidence.
pub type Basis = not_kept | evidence(Evidence) | visit

pub data Row { meter: MeterId, to: TransformerId, basis: Basis = :not_kept }
pub Row is Json

pub fn Row.move(self) -> Move { Move { meter: @meter, to: @to } }

pub fn applied(original: Records, log: [Row]) -> Records {
  // A home is where its latest row put it, or where it began if it has none.
  claim every meter: MeterId {
    result[meter] == last_sent(meter, original[meter], log.map(row => row.move()))
  }

  after(original, log.map(row => row.move()))
}

// The transformer that a row's home was recorded on until then.
pub fn origin(original: Records, log: [Row], at: Int) -> TransformerId {
  require 0 <= at < log.size

  meter = log[at].meter
  latest(log[..at], meter)?.to else original[meter]
}

pub fn latest(log: [Row], meter: MeterId) -> read Row? {
  claim (result is none) == every row in log { row.meter != meter }

  // It's the home's row that has no other after it.
  claim every at in 0..log.size {
    if log[at].meter == meter and every later in at + 1..log.size { log[later].meter != meter } {
      result == log[at]
    }
  }

  log.last_where(row => row.meter == meter)
}

// Only a move can be, and only while it's its home's latest row.
pub fn can_take_back(log: [Row], at: Int) -> Bool {
  claim result
    == (0 <= at < log.size
      and log[at].basis is not :visit
      and every later in at + 1..log.size { log[later].meter != log[at].meter })

  row = log.get(at) else return false
  row.basis is not :visit and log[at + 1..].all(later => later.meter != row.meter)
}

const visits_per_town = 3

pub fn visits_left(log: [Row]) -> Int { visits_per_town - log.count(row => row.basis is :visit) }

pub fn is_visited(log: [Row], meter: MeterId) -> Bool {
  log.any(row => row.meter == meter and row.basis is :visit)
}

pub fn can_visit(log: [Row], meter: MeterId) -> Bool {
  claim result
    == (log.count(row => row.basis is :visit) < 3
      and every row in log { row.meter != meter or row.basis is not :visit })

  visits_left(log) > 0 and not is_visited(log, meter)
}

// How many rows changed a home's record. A visit that found it right didn't.
pub fn times_moved(original: Records, log: [Row], meter: MeterId) -> Int {
  var times = 0
  for at, row in log {
    if row.meter == meter and row.to != origin(original, log, at) { times += 1 }
  }

  times
}
