test "homes have the addresses of the streets that they face" {
  expect [0, 7, 8, 16, 32, 95].map(meter => address(meter)) == [
    "1 Alder Row", "15 Alder Row", "1 Beacon Hill", "2 Cooper St", "1 Cooper St", "16 Harbor Road",
  ]
  expect Set.of(meters.map(meter => address(meter))).size == meter_count
}

test "distances that were measured on the plan" {
  // The first home is at (22, 36), and the first two transformers at (61, 54) and (165, 54).
  expect distance(0, 0) == 43 and is_nearby(0, 0)
  expect distance(0, 1) == 145 and not is_nearby(0, 1)
}

test "the distance that's shown agrees with what counts as nearby" {
  for meter in meters {
    for transformer in transformers {
      expect is_nearby(meter, transformer) == (distance(meter, transformer) <= 100)
      expect distance(meter, closest_transformer(meter)) <= distance(meter, transformer)
    }
  }
}

test "a box takes the streets that it touches, from any corner" {
  (corner, opposite) = (Point { x: 100, y: 80 }, Point { x: 300, y: 110 })
  expect streets_in(corner, opposite) == [:cooper, :dynamo]
  expect streets_in(opposite, corner) == [:cooper, :dynamo]
  expect streets_in(Point { x: 20, y: 30 }, Point { x: 30, y: 75 }) == [:alder, :cooper]
  expect streets_in(Point { x: 225, y: 0 }, Point { x: 240, y: 268 }).is_empty()
}
