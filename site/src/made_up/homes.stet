// Makes up a week in each home: the power that it draws, and the readings that get lost.
import math { pi }
import random { Rng }
import ../rules/week { Slot, slot_count, slots_per_day }
import ./wiring { Trouble }

// Both lists of power are in kilowatts, with a value for each half-hour.
pub data Home { demand: List<F64>, solar: List<F64>, is_heard: List<Bool> }

const charger_kilowatts = 9.6

pub fn hour_of(slot: Int) -> F64 { F64(slot % slots_per_day) / 2.0 }

pub fn make_up(edit rng: Rng, trouble: Trouble?) -> Home {
  var demand = household_demand(edit rng)
  if trouble == :car_charger { add_charging(edit rng, edit demand) }
  solar = if trouble == :solar_roof { sunshine(edit rng) } else { List.filled(slot_count, 0.0) }
  is_heard = if trouble == :weak_radio { rarely_heard(edit rng) } else { mostly_heard(edit rng) }
  Home { demand, solar, is_heard }
}

// The meter counts only what's drawn from the grid, so a sunny hour is a true reading of zero.
pub fn Home.drawn(self, slot: Slot) -> F64 { max(@demand[slot] - @solar[slot], 0.0) }

// Breakfast and the evening make two humps, and ovens and dryers add spikes.
fn household_demand(edit rng: Rng) -> List<F64> {
  (size, lateness) = (0.7 + 0.7 * rng.float(), 0.7 * rng.normal())
  List.filled_by(slot_count, slot => {
    hour = hour_of(slot) - lateness
    busyness = 0.5 * hump(hour, 7.5, 1.3) + 0.25 * hump(hour, 13.0, 3.0) + hump(hour, 19.0, 2.2)
    appliance = if rng.chance(0.02 + 0.15 * busyness) { 0.8 + 1.6 * rng.float() } else { 0.0 }
    size * (0.45 + 1.7 * busyness) * (0.8 + 0.4 * rng.float()) + appliance
  })
}

fn hump(hour: F64, middle: F64, width: F64) -> F64 {
  (-0.5 * ((hour - middle) / width).powi(2)).exp()
}

// The car is plugged in at about six, on most evenings.
fn add_charging(edit rng: Rng, edit demand: [F64]) {
  for day in rng.sample([0, 1, 2, 3, 4, 5, 6], 5) {
    start = day * slots_per_day + 35 + rng.below(3)
    for slot in start..start + 5 + rng.below(3) { demand[slot] += charger_kilowatts }
  }
}

fn sunshine(edit rng: Rng) -> List<F64> {
  List.filled_by(slot_count, slot => {
    height = ((hour_of(slot) - 6.0) / 12.0 * pi).sin()
    7.0 * max(height, 0.0) * (0.25 + 0.75 * rng.float())
  })
}

// About half of the meters drop out once, for an hour or a few.
fn mostly_heard(edit rng: Rng) -> List<Bool> {
  (start, length) = (rng.below(slot_count), if rng.chance(0.5) { 2 + rng.below(8) } else { 0 })
  List.filled_by(slot_count, slot => not (start <= slot < start + length))
}

// A weak radio gets through for a couple of hours a day, which is too little to go on.
fn rarely_heard(edit rng: Rng) -> List<Bool> {
  starts = List.filled_by(7, _ => rng.below(slots_per_day - 5))
  List.filled_by(slot_count, slot => 0 <= slot % slots_per_day - starts[slot / slots_per_day] < 5)
}
