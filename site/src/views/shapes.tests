import ../rules/samples { starting_with }
import ../rules/week { all_week, whole_week }

test "a line breaks at a missing reading, and at an hour that's left out" {
  series = starting_with([5, 6, none, -2, 0])
  expect broken_line(series, all_week) == "M0.5 -5h0L1.5 -6M3.5 2h0L4.5 0"
  expect broken_line(series, [1, 4]) == "M1.5 -6h0M4.5 0h0"
  expect broken_line(series, []) == ""
}

test "a scale holds every value, and its middle is a whole step" (values: List<i16>) {
  scale = scale_around(values.map(value => Int(value)), 100)
  expect values.all(value => scale.low <= Int(value) <= scale.high)
  expect (scale.low + scale.high) % 200 == 0
}

test "the time axis goes from days to hours as the span narrows" {
  expect time_ticks(whole_week).map(tick => tick.label) == day_names
  evening = time_ticks(Span { start: 85, end: 105 })
  expect evening.map(tick => tick.label) == ["20:00", "22:00", "Wed", "02:00", "04:00"]
}

expect bars([30, none, 5], 10) == "M0 -10V-30h1V-10h1V-10h1V-10Z"
