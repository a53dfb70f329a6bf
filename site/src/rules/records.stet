// The utility's record of which transformer feeds each meter.
import json { Json }
import ./plan { MeterId, TransformerId, meter_count, meters, transformers }

// There's one place for each meter, and it has to hold a transformer that exists. So no meter can
// be left without one, or be given two.
pub type Records = List<TransformerId> where it.size == meter_count

pub data Move { meter: MeterId, to: TransformerId }
pub Move is Json

pub fn members(records: Records, transformer: TransformerId) -> List<MeterId> {
  // A meter is in the group that the records name, and in no other.
  claim every meter: MeterId { result.has(meter) == (records[meter] == transformer) }

  // Nor is it there twice, which would double its weight in the group's average.
  claim every i in 1..result.size { result[i - 1] < result[i] }

  proof plan.ids_are_listed()
  meters.filter(meter => records[meter] == transformer)
}

// Adding up any amount group by group counts each meter exactly once.
pub proof fn groups_add_up(records: Records, amount: fn(MeterId) -> Int) {
  claim transformers.sum(transformer => members(records, transformer).sum(amount))
    == meters.sum(amount)

  adds_up_over(meters, records, amount)
}

// The same for any list of meters, by taking them off its end one at a time.
proof fn adds_up_over(ids: [MeterId], records: Records, amount: fn(MeterId) -> Int) {
  claim transformers.sum(transformer => ids.filter(id => records[id] == transformer).sum(amount))
    == ids.sum(amount)

  if ids.is_empty() { return }
  (rest, last) = (ids[..ids.size - 1], ids[ids.size - 1])
  adds_up_over(rest, records, amount)
  sum_differs_at(
    transformers,
    records[last],
    transformer => ids.filter(id => records[id] == transformer).sum(amount),
    transformer => rest.filter(id => records[id] == transformer).sum(amount),
  )
}

pub fn moved(records: Records, move: Move) -> Records {
  claim result[move.meter] == move.to
  claim every other: MeterId { other == move.meter or result[other] == records[other] }

  var changed = copy records
  changed[move.meter] = move.to
  changed
}

// A move takes just that meter's amount, such as its load, from one group and gives it to the
// other. No third group changes.
pub proof fn move_shifts_one_meter(
  records: Records,
  move: Move,
  transformer: TransformerId,
  amount: fn(MeterId) -> Int,
) {
  claim {
    gained = if transformer == move.to { amount(move.meter) } else { 0 }
    lost = if transformer == records[move.meter] { amount(move.meter) } else { 0 }
    members(moved(records, move), transformer).sum(amount)
      == members(records, transformer).sum(amount) + gained - lost
  }

  changed = moved(records, move)
  plan.ids_are_listed()
  filter_sum(meters, meter => records[meter] == transformer, amount)
  filter_sum(meters, meter => changed[meter] == transformer, amount)
  sum_differs_at(
    meters,
    move.meter,
    meter => if records[meter] == transformer { amount(meter) } else { 0 },
    meter => if changed[meter] == transformer { amount(meter) } else { 0 },
  )
}

pub fn after(original: Records, moves: [Move]) -> Records {
  // A meter is where its last move sent it, or where it began if it has never been moved.
  claim every meter: MeterId { result[meter] == last_sent(meter, original[meter], moves) }

  var records = copy original
  for move in moves { records = moved(records, move) }

  records
}

pub spec fn last_sent(meter: MeterId, start: TransformerId, moves: [Move]) -> TransformerId {
  last = moves.last() else return start
  if last.meter == meter { last.to } else { last_sent(meter, start, moves[..moves.size - 1]) }
}

pub fn count_changed(original: Records, records: Records) -> Int {
  meters.count(meter => records[meter] != original[meter])
}
