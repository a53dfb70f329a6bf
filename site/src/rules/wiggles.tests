import ./plan { meters }
import ./samples { starting_with }

// Every meter follows the same swing of 3 V, each from its own level.
fn swinging_town() -> Lines {
  meters.map(meter => starting_with([-300, 0, 300].map(swing => some(23_000 + 20 * meter + swing))))
}

test "a swing that the whole town shares leaves no wiggle" {
  volts = swinging_town()
  expect town_swing(volts) == starting_with([-300, 0, 300])
  expect wiggles(volts, town_swing(volts)).all(line => line == starting_with([0, 0, 0]))
}

test "one home's dip stays in its own wiggle, and out of everyone else's" {
  var volts = swinging_town()
  volts[5][1] = 23_100 - 90
  left = wiggles(volts, town_swing(volts))
  expect left[5] == starting_with([30, -60, 30])
  expect left[6] == starting_with([0, 0, 0])
}

test "an outage in the high half of the town doesn't look like a dip" {
  var volts = swinging_town()
  for meter in 40..96 { volts[meter][1] = none }
  expect town_swing(volts) == starting_with([-300, 0, 300])
}

test "a group's line averages those that reported, and needs two of them" {
  var lines = swinging_town()
  lines[0] = starting_with([10, 10, 10])
  lines[1] = starting_with([20, 20, none])
  lines[2] = starting_with([60, none, none])
  expect group_line(lines, [0, 1, 2]) == starting_with([30, 15])
  expect group_line(lines, []) == starting_with([])
}

test "any swing that's added to every meter leaves the wiggles as they were" (rises: List<i16>) {
  // It falls as far as it rose, so that no meter's mean is rounded differently.
  half = rises[..min(rises.size, slot_count / 2)].map(rise => Int(rise))
  added = half + half.map(rise => -rise)
  calm: Lines = meters.map(meter => {
    List.filled_by(slot_count, slot => some(24_000 + (meter + 3) * slot % 97))
  })

  swung: Lines = calm.map(line => {
    List.filled_by(slot_count, slot => line[slot].map(volts => volts + (added.get(slot) else 0)))
  })

  expect wiggles(swung, town_swing(swung)) == wiggles(calm, town_swing(calm))
}
