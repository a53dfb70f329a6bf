const all_on_t1: Records = List.filled(meter_count, 0)

test "every move counts, however many there are" {
  there = meters.map(meter => Move { meter, to: meter % 11 + 1 })
  back = meters.map(meter => Move { meter, to: 0 })
  expect after(all_on_t1, there) == there.map(move => move.to)
  expect after(all_on_t1, there + back) == all_on_t1
  expect after(all_on_t1, []) == all_on_t1
}
