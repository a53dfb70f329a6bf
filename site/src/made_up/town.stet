// Makes up a town's week of readings from a number. The same number always gives the same week.
import math { tau }
import random { Rng }
import ../rules/load { TownUsage }
import ../rules/plan { MeterId, TransformerId, meters, transformer_count, transformers }
import ../rules/records { members }
import ../rules/series { Series }
import ../rules/week { slot_count }
import ../rules/wiggles { Lines }
import ./homes { Home, hour_of }
import ./wiring { Wiring }

pub data Town { wiring: Wiring, volts: Lines, usage: TownUsage, rated_watts: List<Int> }

// The volts that are lost for each kilowatt in a transformer, and in one home's service line. A
// solar roof pushes the voltage up by much more, since its inverter sits right beside the meter.
const transformer_drop = 0.1
const line_drop = 0.12
const solar_rise = 0.95

pub fn make_up(number: Int) -> Town {
  var rng = random.new(number)
  wiring = wiring.make_up(edit rng)
  homes = meters.map(meter => homes.make_up(edit rng, wiring.trouble_at(meter)))
  loads = true_loads(wiring, homes)
  supply = town_supply(edit rng)
  outputs = loads.map(load => transformer_output(edit rng, supply, load))
  Town {
    volts: meters.map(meter => meter_volts(edit rng, wiring, meter, homes[meter], outputs)),
    usage: homes.map(home => meter_usage(home)),
    rated_watts: transformers.map(id => rating(wiring, homes, id, loads[id])),
    wiring,
  }
}

// The kilowatts that each transformer really carries in each half-hour.
fn true_loads(wiring: Wiring, homes: [Home]) -> List<List<F64>> {
  var loads = List.filled(transformer_count, List.filled(slot_count, 0.0))
  for meter in meters {
    for slot in 0..slot_count {
      loads[wiring.feeder(meter, slot)][slot] += homes[meter].drawn(slot)
    }
  }

  loads
}

// Noise that wanders. `memory` is the share of each value that carries over to the next.
fn drift(edit rng: Rng, size: F64, memory: F64) -> List<F64> {
  var level = 0.0
  List.filled_by(slot_count, _ => {
    level = memory * level + size * (1.0 - memory * memory).sqrt() * rng.normal()
    level
  })
}

// The substation's voltage is highest before dawn, and wanders with the wider grid.
fn town_supply(edit rng: Rng) -> List<F64> {
  grid = drift(edit rng, 1.9, 0.9)
  List.filled_by(slot_count, slot => {
    242.0 + 2.0 * ((hour_of(slot) - 4.0) / 24.0 * tau).cos() + grid[slot]
  })
}

fn transformer_output(edit rng: Rng, supply: [F64], load: [F64]) -> List<F64> {
  own = drift(edit rng, 0.8, 0.65)
  List.filled_by(slot_count, slot => supply[slot] + own[slot] - transformer_drop * load[slot])
}

fn meter_volts(
  edit rng: Rng,
  wiring: Wiring,
  meter: MeterId,
  home: Home,
  outputs: [List<F64>],
) -> Series {
  (bias, noise) = (0.6 * rng.normal(), 0.16 + 0.26 * rng.float())
  List.filled_by(slot_count, slot => {
    if not home.is_heard[slot] { return none }
    indoors = solar_rise * home.solar[slot] - line_drop * home.demand[slot]
    volts = outputs[wiring.feeder(meter, slot)][slot] + indoors + bias + noise * rng.normal()
    some((100.0 * volts).round().to_int_clamped())
  })
}

fn meter_usage(home: Home) -> load.Usage {
  List.filled_by(slot_count, slot => {
    if not home.is_heard[slot] { return none }
    some(u16((500.0 * home.drawn(slot)).round().to_int_clamped()))
  })
}

// Transformers come in steps of 5 kW. Each has room for its real load, except the one that feeds
// the car chargers: it was sized from the records, which don't know about them.
fn rating(wiring: Wiring, homes: [Home], transformer: TransformerId, real_load: [F64]) -> Int {
  group = members(wiring.recorded, transformer)
  on_paper =
    List.filled_by(slot_count, slot => math.sum_of(group, meter => homes[meter].drawn(slot)))
  feeds_cars =
    members(wiring.actual, transformer).any(meter => wiring.trouble_at(meter) == :car_charger)
  needed = if feeds_cars { peak(on_paper) } else { 1.2 * max(peak(on_paper), peak(real_load)) }
  5000 * (needed / 5.0 + 0.01).ceil().to_int_clamped()
}

fn peak(load: [F64]) -> F64 { load.max() else 0.0 }
