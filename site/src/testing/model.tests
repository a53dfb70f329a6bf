// A second, plain way to work out the fits, in floats and from the raw readings. It shares no
// arithmetic with the rules, which round to a hundredth of a volt, so the two can differ by a
// point.
import math
import ../made_up/town { Town }

pub type Line = List<F64?>

fn known(values: [F64?]) -> List<F64> { values.filter_map(value => value) }

fn average(values: [F64]) -> F64 { math.sum(values) / F64(values.size) }

fn around_zero(line: [F64?]) -> Line {
  level = average(known(line))
  line.map(value => value.map(it => it - level))
}

fn departures(town: Town) -> List<Line> {
  town.volts.map(line => around_zero(line.map(value => value.map(it => F64(it) / 100.0))))
}

pub fn swing(town: Town) -> List<F64> {
  lines = departures(town)
  List.filled_by(336, slot => {
    var values = known(lines.map(line => line[slot]))
    values.sort_with((a, b) => a < b)
    values[values.size / 2]
  })
}

pub fn wiggles(town: Town) -> List<Line> {
  common = swing(town)
  departures(town).map(line => {
    around_zero(List.filled_by(336, slot => line[slot].map(it => it - common[slot])))
  })
}

pub fn group_average(lines: [Line], group: [Int], slot: Int) -> F64? {
  values = known(group.map(meter => lines[meter][slot]))
  if values.size >= 2 { average(values) } else { none }
}

// A meter's correlation with the rest of a group, from -1 to 1.
pub fn fit(lines: [Line], meter: Int, group: [Int], slots: [Int]) -> F64 {
  others = group.filter(other => other != meter)
  pairs =
    slots.filter_map(slot => some((try lines[meter][slot], try group_average(lines, others, slot))))
  (xs, ys) = (
    known(around_zero(pairs.map(pair => some(pair.0)))),
    known(around_zero(pairs.map(pair => some(pair.1)))),
  )
  math.dot(xs, ys) / (math.dot(xs, xs) * math.dot(ys, ys)).sqrt()
}
