// The whole town's voltage rises and sags together, which makes any two meters look alike. A
// meter's wiggle is what's left when that swing is taken away. Voltage is in hundredths of a volt.
import ./plan { MeterId, meter_count }
import ./series { Series, centered, mean, median, minus }
import ./week { Slot, slot_count }

// A series for each meter.
pub type Lines = List<Series> where it.size == meter_count

// One meter can't stand for a transformer, since its own record may be the wrong one.
pub const least_witnesses = 2

// Each meter is measured from its own mean first. Otherwise the swing would jump whenever a meter
// that always reads high fell silent. The median keeps one busy street from moving it.
pub fn town_swing(volts: Lines) -> Series {
  claim every slot: Slot {
    result[slot] == median(volts.map(line => centered(line)[slot]))
  }

  departures = volts.map(line => centered(line))
  prove every slot: Slot {
    departures.map(line => line[slot]) == volts.map(line => centered(line)[slot])
  }

  List.filled_by(slot_count, slot => median(departures.map(line => line[slot])))
}

pub fn wiggles(volts: Lines, swing: Series) -> Lines {
  // No wiggle is made up for a reading that never arrived.
  claim every meter: MeterId {
    every slot: Slot {
      if volts[meter][slot] is none { result[meter][slot] is none }
    }
  }

  // Every other reading has the swing of its half-hour taken out, and then one level for the week.
  claim every meter: MeterId {
    level = mean(minus(volts[meter], swing))
    every slot: Slot {
      if volts[meter][slot] is some(reading) and swing[slot] is some(common) {
        result[meter][slot] is some(wiggle)
          and level is some(own)
          and wiggle == reading - common - own
      } else {
        result[meter][slot] is none
      }
    }
  }

  volts.map(line => centered(minus(line, swing)))
}

// What a group of meters does on average, wherever enough of them reported.
pub fn group_line(lines: Lines, group: [MeterId]) -> Series {
  claim every slot: Slot {
    result[slot] == consensus(group.map(meter => lines[meter][slot]))
  }

  List.filled_by(slot_count, slot => consensus(group.map(meter => lines[meter][slot])))
}

fn consensus(values: [Int?]) -> Int? {
  claim (result is none) == (values.count(value => value is not none) < 2)
  claim if result is not none { result == mean(values) }

  if values.count(value => value is not none) < least_witnesses { none } else { mean(values) }
}
