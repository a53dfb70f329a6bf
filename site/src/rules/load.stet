// What each transformer carries, going by the records. Energy is in whole watt-hours, so that sums
// are exact.
import ./plan { MeterId, TransformerId, meter_count, meters, transformers }
import ./records { Move, Records, groups_add_up, members, move_shifts_one_meter, moved }
import ./week { Slot, slot_count }

part proofs/load

// What one home used in each half-hour, or none where its reading never arrived.
pub type Usage = List<u16?> where it.size == slot_count
pub type TownUsage = List<Usage> where it.size == meter_count

// The energy in the readings that arrived, and the number that didn't. While any are missing,
// `known_wh` is only the least that can have been used.
pub data Load { known_wh: Int, missing: Int }

pub fn Load.is_complete(self) -> Bool { @missing == 0 }

// The average power over a half-hour.
pub fn Load.watts(self) -> Int { 2 * @known_wh }

// One meter's part in a half-hour's load.
fn share(reading: u16?) -> Load {
  match reading {
    some(wh) => Load { known_wh: wh, missing: 0 }
    none => Load { known_wh: 0, missing: 1 }
  }
}

// The sum of the readings that a group of meters sent for one half-hour.
pub spec fn reported_wh(usage: TownUsage, group: [MeterId], slot: Slot) -> Int {
  group.sum(meter => if usage[meter][slot] is some(wh) { Int(wh) } else { 0 })
}

pub fn load_at(usage: TownUsage, group: [MeterId], slot: Slot) -> Load {
  claim result.known_wh == reported_wh(usage, group, slot)

  // A half-hour with a gap is never passed off as fully measured.
  claim result.is_complete() == group.all(meter => usage[meter][slot] is not none)
  claim result.missing == group.count(meter => usage[meter][slot] is none)

  Load {
    known_wh: group.sum(meter => share(usage[meter][slot]).known_wh),
    missing: group.sum(meter => share(usage[meter][slot]).missing),
  }
}

// A transformer's load in each half-hour of the week.
pub fn curve(usage: TownUsage, records: Records, transformer: TransformerId) -> List<Load> {
  claim result.size == slot_count
  claim every slot: Slot {
    result[slot] == load_at(usage, members(records, transformer), slot)
  }

  group = members(records, transformer)
  List.filled_by(slot_count, slot => load_at(usage, group, slot))
}

// All that a meter reported in the week.
fn meter_wh(usage: TownUsage, meter: MeterId) -> Int {
  claim result == usage[meter].sum(reading => if reading is some(wh) { Int(wh) } else { 0 })

  usage[meter].sum(reading => share(reading).known_wh)
}

fn transformer_wh(usage: TownUsage, records: Records, transformer: TransformerId) -> Int {
  members(records, transformer).sum(meter => meter_wh(usage, meter))
}

// A transformer's week is the sum of its own load chart.
pub proof fn week_is_its_chart(usage: TownUsage, records: Records, transformer: TransformerId) {
  claim if curve(usage, records, transformer) returns chart {
    transformer_wh(usage, records, transformer) == chart.sum(load => load.known_wh)
  }

  group = members(records, transformer)
  adds_up_both_ways(usage, group)
  if curve(usage, records, transformer) returns chart {
    prove chart.map(load => load.known_wh)
      == range_list(0, slot_count).map(slot => reported_wh(usage, group, slot))
  }
}

// The town's consumption, added up transformer by transformer.
fn total_wh(usage: TownUsage, records: Records) -> Int {
  // The right side has no records in it, so no move can change the total.
  claim result == meters.sum(meter => meter_wh(usage, meter))

  proof groups_add_up(records, meter => meter_wh(usage, meter))
  transformers.sum(transformer => transformer_wh(usage, records, transformer))
}

// A week's energy. Other files get no sum without the count of readings that it lacks.
pub type Energy { pub readonly known_wh: Int, pub readonly missing: Size }

pub fn Energy.is_complete(self) -> Bool { @missing == 0 }

pub fn meter_week(usage: TownUsage, meter: MeterId) -> Energy {
  claim result.known_wh == meter_wh(usage, meter)
  claim result.is_complete() == every slot: Slot { usage[meter][slot] is not none }

  Energy { known_wh: meter_wh(usage, meter), missing: gaps(usage, meter) }
}

pub fn transformer_week(usage: TownUsage, records: Records, transformer: TransformerId) -> Energy {
  claim result.known_wh == transformer_wh(usage, records, transformer)
  claim result.is_complete() == every meter: MeterId {
    records[meter] != transformer or every slot: Slot { usage[meter][slot] is not none }
  }

  Energy {
    known_wh: transformer_wh(usage, records, transformer),
    missing: group_gaps(usage, members(records, transformer)),
  }
}

pub fn town_week(usage: TownUsage, records: Records) -> Energy {
  claim result.known_wh == meters.sum(meter => meter_wh(usage, meter))
  claim result.is_complete() == every meter: MeterId {
    every slot: Slot { usage[meter][slot] is not none }
  }

  proof plan.ids_are_listed()
  Energy { known_wh: total_wh(usage, records), missing: group_gaps(usage, meters) }
}

fn group_gaps(usage: TownUsage, group: [MeterId]) -> Size {
  claim (result == 0) == every meter in group { gaps(usage, meter) == 0 }

  group.sum(meter => gaps(usage, meter))
}

fn gaps(usage: TownUsage, meter: MeterId) -> Size {
  claim (result == 0) == every slot: Slot { usage[meter][slot] is not none }

  usage[meter].count(reading => reading is none)
}

// In every half-hour, the load charts add up to what the meters reported, whatever the records say.
pub proof fn charts_add_up(usage: TownUsage, records: Records, slot: Slot) {
  claim transformers.sum(transformer => reported_wh(usage, members(records, transformer), slot))
    == reported_wh(usage, meters, slot)

  groups_add_up(records, meter => if usage[meter][slot] is some(wh) { Int(wh) } else { 0 })
}

// A move takes just that meter's reading off one chart and puts it on the other.
pub proof fn move_redraws_two_charts(
  usage: TownUsage,
  records: Records,
  move: Move,
  transformer: TransformerId,
  slot: Slot,
) {
  claim {
    own = if usage[move.meter][slot] is some(wh) { Int(wh) } else { 0 }
    gained = if transformer == move.to { own } else { 0 }
    lost = if transformer == records[move.meter] { own } else { 0 }
    reported_wh(usage, members(moved(records, move), transformer), slot)
      == reported_wh(usage, members(records, transformer), slot) + gained - lost
  }

  move_shifts_one_meter(records, move, transformer, meter => if usage[meter][slot] is some(wh) {
    Int(wh)
  } else {
    0
  })
}

// A week of load, set against the transformer's rating.
pub data Strain { peak_watts: Int, overloaded_slots: Int, incomplete_slots: Int }

pub fn strain(loads: [Load], rated_watts: Int) -> Strain {
  // The peak is a load that was really metered, and none was higher.
  claim every load in loads { 2 * load.known_wh <= result.peak_watts }
  claim if loads.is_empty() {
    result.peak_watts == 0
  } else {
    loads.any(load => 2 * load.known_wh == result.peak_watts)
  }

  claim result.is_overloaded() == loads.any(load => load.watts() > rated_watts)
  claim result.overloaded_slots == loads.count(load => 2 * load.known_wh > rated_watts)
  claim result.incomplete_slots == loads.count(load => load.missing != 0)

  Strain {
    peak_watts: loads.map(load => load.watts()).max() else 0,
    overloaded_slots: loads.count(load => load.watts() > rated_watts),
    incomplete_slots: loads.count(load => not load.is_complete()),
  }
}

pub fn Strain.is_overloaded(self) -> Bool { @overloaded_slots > 0 }

pub fn Strain.is_complete(self) -> Bool { @incomplete_slots == 0 }

// A transformer's week, from the readings themselves. It passes for complete only if no meter on it
// missed a half-hour, and for overloaded just if what they reported was too much.
pub proof fn strain_follows_readings(
  usage: TownUsage,
  records: Records,
  transformer: TransformerId,
  rated_watts: Int,
) {
  claim if strain(curve(usage, records, transformer), rated_watts) returns found {
    found.is_complete() == every meter: MeterId {
      records[meter] != transformer or every slot: Slot { usage[meter][slot] is not none }
    }
  }

  claim if strain(curve(usage, records, transformer), rated_watts) returns found {
    found.is_overloaded() == any slot: Slot {
      2 * reported_wh(usage, members(records, transformer), slot) > rated_watts
    }
  }
}
