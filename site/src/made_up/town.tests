import ../rules/load { curve, strain }
import ../rules/plan { is_nearby }
import ../rules/records { Records }

fn overloads(town: Town, records: Records) -> Int {
  transformers.count(
    id => strain(curve(town.usage, records, id), town.rated_watts[id]).is_overloaded()
  )
}

test "a number always gives the same town, and the next gives another" {
  expect make_up(1) == make_up(1)
  expect make_up(1).wiring != make_up(2).wiring
}

test "the records are wrong just where a mistake was planted" (number: u16) {
  var rng = random.new(number)
  made = wiring.make_up(edit rng)
  expect made.mistakes.size == 9
  for meter in meters {
    expect (made.recorded[meter] != made.actual[meter]) == (made.trouble_at(meter) is not none)
    expect is_nearby(meter, made.recorded[meter])
    expect is_nearby(meter, made.actual[meter]) == (made.trouble_at(meter) != :wrong_address)
  }
}

test "the records hide one overload" {
  town = make_up(each(1..=10))
  expect overloads(town, town.wiring.recorded) == 0
  expect overloads(town, town.wiring.actual) == 1
}

test "a lost reading loses both its voltage and its energy" {
  town = make_up(1)
  for meter in meters {
    expect town.volts[meter].map(it => it is none) == town.usage[meter].map(it => it is none)
  }
}
