import ./records { Move, after, moved }

// Each home is on its closest transformer, and uses 100 Wh in every half-hour but the first two.
const plain_records: Records = meters.map(meter => plan.closest_transformer(meter))

fn usage_with(first: u16?, second: u16?) -> TownUsage {
  var usage: TownUsage = List.filled(meter_count, List.filled(slot_count, some(u16(100))))
  usage[3][0] = first
  usage[3][1] = second
  usage
}

test "a missing reading is told apart from a reading of zero" {
  loads = curve(usage_with(0, none), plain_records, 0)
  expect loads[0] == Load { known_wh: 700, missing: 0 }
  expect loads[1] == Load { known_wh: 700, missing: 1 }
  expect loads[2] == Load { known_wh: 800, missing: 0 }
}

test "a move takes a meter's load and its gaps to the new transformer" {
  (usage, corrected) = (usage_with(5000, none), moved(plain_records, Move { meter: 3, to: 1 }))
  expect curve(usage, corrected, 0).all(load => load == Load { known_wh: 700, missing: 0 })
  expect curve(usage, corrected, 1)[0] == Load { known_wh: 5800, missing: 0 }
  expect curve(usage, corrected, 1)[1] == Load { known_wh: 800, missing: 1 }
}

test "a transformer is overloaded only above its rating" {
  loads = curve(usage_with(5000, none), plain_records, 0)
  expect strain(loads, 11_400)
    == Strain { peak_watts: 11_400, overloaded_slots: 0, incomplete_slots: 1 }
  expect strain(loads, 11_399).overloaded_slots == 1
}

test "a half-hour is incomplete however many of its readings are missing" {
  lost = each(1, 2, 8)
  var usage = usage_with(100, 100)
  for meter in members(plain_records, 0)[..lost] { usage[meter][7] = none }
  loads = curve(usage, plain_records, 0)
  expect loads[7] == Load { known_wh: 800 - 100 * lost, missing: lost }
  expect strain(loads, 2000)
    == Strain { peak_watts: 1600, overloaded_slots: 0, incomplete_slots: 1 }
}

test "a meter that's moved twice ends up where it was sent last" {
  expect after(plain_records, [Move { meter: 3, to: 1 }, Move { meter: 3, to: 4 }])[3] == 4
}

test "the total survives a transformer losing all of its meters" {
  moves = members(plain_records, 0).map(meter => Move { meter, to: 1 })
  (usage, emptied) = (usage_with(5000, none), after(plain_records, moves))
  expect transformer_wh(usage, emptied, 0) == 0
  expect total_wh(usage, emptied) == 96 * 336 * 100 - 200 + 5000
}
