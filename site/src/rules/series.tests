import math
import ./samples { starting_with }
import ./week { all_week }

fn fit(a: Series, b: Series, slots: [Slot]) -> Fit? {
  correlation(a, b, reported(b, reported(a, slots)))
}

test "gaps don't pull a mean or a median toward zero" {
  expect mean([240, none, none, 244]) == 242
  expect median([none, 244, none, none, 230, 241]) == 241
  expect mean([none, none]) is none and median([none]) is none
}

test "a reading of zero still counts" {
  expect mean([0, 10, none]) == 5
  expect median([0, 0, 10]) == 0
}

test "centering keeps the gaps where they were" {
  expect centered(starting_with([238, none, 242])) == starting_with([-2, none, 2])
}

test "fits that were worked out by hand" {
  rising = starting_with([1, 2, 3, 4, 5])
  expect fit(rising, starting_with([110, 120, 130, 140, 150]), all_week) == 100
  expect fit(rising, starting_with([5, 4, 3, 2, 1]), all_week) == -100
  expect fit(rising, starting_with([2, 1, 4, 3, 5]), all_week) == 80
  expect fit(rising, starting_with([2, 1, 4, 3, 5]), [0, 1]) == -100
}

test "there's no fit with a flat line, or with nothing in common" {
  rising = starting_with([1, 2, 3])
  expect fit(rising, starting_with([7, 7, 7]), all_week) is none
  expect fit(rising, starting_with([none, none, none, 1, 2]), all_week) is none
}

test "a gap counts for no more than a half-hour that never was" (rows: List<(i16?, i16?)>) {
  pairs = rows[..min(rows.size, slot_count)]
  whole = pairs.filter(((a, b)) => a is not none and b is not none)
  expect fit_of_pairs(pairs) == fit_of_pairs(whole)
}

fn fit_of_pairs(pairs: [(i16?, i16?)]) -> Fit? {
  firsts = starting_with(pairs.map(pair => pair.0.map(n => Int(n))))
  seconds = starting_with(pairs.map(pair => pair.1.map(n => Int(n))))
  fit(firsts, seconds, all_week)
}

test "a fit is the true correlation, to the nearest hundredth" (rows: List<(i16, i16)>) {
  pairs = rows[..min(rows.size, slot_count)]
  found = fit_of_pairs(pairs.map(((x, y)) => (some(x), some(y))))
  is_flat = pairs.all(pair => pair.0 == pairs[0].0) or pairs.all(pair => pair.1 == pairs[0].1)
  expect (found is none) == is_flat
  if found is some(hundredths) {
    (xs, ys) = (around_zero(pairs.map(pair => pair.0)), around_zero(pairs.map(pair => pair.1)))
    exact = math.dot(xs, ys) / (math.dot(xs, xs) * math.dot(ys, ys)).sqrt()
    expect F64(hundredths).is_near(100.0 * exact, 0.500_001)
  }
}

fn around_zero(values: [i16]) -> List<F64> {
  level = F64(values.sum(value => Int(value))) / F64(values.size)
  values.map(value => F64(value) - level)
}
