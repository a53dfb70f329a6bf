expect time_label(0) == "Mon 00:00"
expect time_label(85) == "Tue 18:30"
expect time_label(335) == "Sun 23:30"
expect time_label(336) == "Sun 24:00"

test "a drag covers both of its ends, in either direction" {
  expect Span.between(7, 4).slots(:all_day) == [4, 5, 6, 7]
  expect Span.between(4, 7) == Span.between(7, 4)
  expect Span.between(9, 9).size() == 1
}

test "daylight runs from six in the morning to six at night" {
  expect Span { start: 58, end: 62 }.slots(:daylight) == [60, 61]
  expect Span { start: 82, end: 86 }.slots(:dark) == [84, 85]
  expect Span { start: 20, end: 30 }.slots(:dark).is_empty()
}

test "a point beyond a span's ends counts as its first or last slot" {
  span = Span { start: 10, end: 20 }
  expect [-0.5, 0.0, 0.55, 1.0, 7.0].map(share => span.slot_at(share)) == [10, 10, 15, 19, 19]
}
