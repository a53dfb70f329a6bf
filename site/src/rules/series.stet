// Arithmetic on a week of readings that has gaps in it. A gap is `none`, so no code can add it up
// without first saying what to do about it. Everything here leaves it out.
import ./week { Slot, slot_count }

part proofs/series

pub type Series = List<Int?> where it.size == slot_count

// How closely two series rise and dip together. It's their correlation, in hundredths.
pub type Fit = Int where -100 <= it <= 100

// The readings that arrived.
pub fn present(values: [Int?]) -> List<Int> {
  claim result.size == values.count(value => value is not none)
  claim every value in result { values.has(some(value)) }

  // Each counts just as often as it arrived.
  claim every reading: Int {
    result.count(value => value == reading) == values.count(value => value == some(reading))
  }

  prove every reading: Int {
    values.filter_map(value => value).count(it => it == reading)
      == values.count(value => value is some(it) and it == reading)
  } by {
    gaps_are_not_counted(values, it => it == reading)
  }

  values.filter_map(value => value)
}

// The mean of the readings that arrived, rounded down.
pub fn mean(values: [Int?]) -> Int? {
  claim (result is none) == values.all(value => value is none)
  claim if result is some(found) {
    found == present(values).sum().floor_div(present(values).size)
  }

  // A gap adds nothing to the sum, and isn't among the readings that it's divided by.
  claim if result is some(found) {
    (sum, count) = (values.sum(value => value else 0), values.count(value => value is not none))
    found * count <= sum < (found + 1) * count
  }

  proof gaps_add_nothing(values)
  known = present(values)
  if known.is_empty() { return none }
  known.sum().floor_div(known.size)
}

// The middle one of the readings that arrived, or the higher of the middle two.
pub fn median(values: [Int?]) -> Int? {
  claim (result is none) == values.all(value => value is none)

  // It's a real reading, so no number of gaps can drag it to zero.
  claim if result is not none { values.has(result) }

  // At most half of the readings are below it, and more than half are at or below it.
  claim if result is some(middle) {
    arrived = values.count(value => value is not none)
    2 * values.count(value => value is some(it) and it < middle) <= arrived
      and 2 * values.count(value => value is some(it) and it <= middle) > arrived
  }

  known = present(values).sorted()
  proof if known.get(known.size / 2) is some(middle) {
    splits_at(known, known.size / 2)
    gaps_are_not_counted(values, it => it < middle)
    gaps_are_not_counted(values, it => it <= middle)
  }

  known.get(known.size / 2)
}

// What's left of `series` when `other` is taken away. A gap in either one is a gap in the result.
pub fn minus(series: Series, other: Series) -> Series {
  claim every slot in 0..slot_count { result[slot] == difference(series[slot], other[slot]) }
  claim every slot in 0..slot_count {
    (result[slot] is none) == (series[slot] is none or other[slot] is none)
  }

  List.filled_by(slot_count, slot => difference(series[slot], other[slot]))
}

fn difference(a: Int?, b: Int?) -> Int? {
  claim if a is some(x) and b is some(y) {
    result is some(left) and left == x - y
  } else {
    result is none
  }

  (try a) - (try b)
}

// How far each reading is from the series' own mean.
pub fn centered(series: Series) -> Series {
  claim every slot in 0..slot_count { (result[slot] is none) == (series[slot] is none) }
  claim every slot: Slot {
    if series[slot] is some(reading) {
      mean(series) is some(level) and result[slot] is some(left) and left == reading - level
    }
  }

  minus(series, List.filled(slot_count, mean(series)))
}

// Those of `slots` in which the series has a reading.
pub fn reported(series: Series, slots: [Slot]) -> List<Slot> {
  claim every slot in result { series[slot] is not none and slots.has(slot) }
  claim result.size == slots.count(slot => series[slot] is not none)

  // None is counted twice in place of another.
  claim every slot: Slot {
    series[slot] is none or result.count(it => it == slot) == slots.count(it => it == slot)
  }

  slots.filter(slot => series[slot] is not none)
}

// Pearson's correlation over `slots`. It's none if either series is flat there, since a flat line
// is neither like nor unlike anything.
pub fn correlation(a: Series, b: Series, slots: [Slot]) -> Fit? {
  proved require every slot in slots { a[slot] is not none and b[slot] is not none }

  var sum_x = 0.0, sum_y = 0.0, sum_xx = 0.0, sum_yy = 0.0, sum_xy = 0.0
  for slot in slots {
    x = F64(a[slot] else panic("a gap in a shared slot"))
    y = F64(b[slot] else panic("a gap in a shared slot"))
    sum_x += x
    sum_y += y
    sum_xx += x * x
    sum_yy += y * y
    sum_xy += x * y
  }

  count = F64(slots.size)
  (spread_x, spread_y) = (count * sum_xx - sum_x * sum_x, count * sum_yy - sum_y * sum_y)
  if spread_x <= 0.0 or spread_y <= 0.0 { return none }
  together = count * sum_xy - sum_x * sum_y
  (100.0 * together / (spread_x * spread_y).sqrt()).round().to_int_clamped(-100, 100)
}
