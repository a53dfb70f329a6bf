// The load charts as a CSV file, for a spreadsheet.
import csv
import ./load { Load, TownUsage, curve }
import ./plan { MeterId, TransformerId, transformer_count, transformer_name }
import ./records { Records }
import ./week { Slot, slot_count, time_label }

// Its units are watts, so no figure is rounded.
type Kilowatts = Decimal(3)

const headings: List<Text> = [
  "Transformer", "Time", "Load kW", "Rating kW", "Spare kW", "Missing readings", "Note",
]

const caution = "Load is at least this and spare is at most this"

pub fn name(town_number: Int) -> Text { "town-{town_number}-loads.csv" }

// Both lists have an item for each transformer. The text has no byte-order mark, which isn't ASCII.
pub fn text(curves: [List<Load>], rated_watts: [Int]) -> Text {
  // `for_people` would quote each row that has a minus. No cell is typed in, so none is a formula.
  var sheet = csv.Writer.for_programs(',')
  sheet.write_row(headings)
  for row in rows(curves, rated_watts) { sheet.write_row(row) }

  sheet.take_text()
}

fn rows(curves: [List<Load>], rated_watts: [Int]) -> List<List<Text>> {
  require curves.size == rated_watts.size == transformer_count
  require curves.all(loads => loads.size == slot_count)

  // Each chart has a row for every half-hour, in order, and there are no other rows.
  claim result.size == 12 * 336
  claim every id: TransformerId {
    every slot: Slot {
      result[336 * id + slot] == cells(id, slot, curves[id][slot], rated_watts[id])
    }
  }

  List.filled_by(transformer_count * slot_count, at => {
    (id, slot) = (at / slot_count, at % slot_count)
    cells(id, slot, curves[id][slot], rated_watts[id])
  })
}

// The figures stay plain numbers where readings are missing, so the last two cells say so.
fn cells(id: TransformerId, slot: Slot, load: Load, rated_watts: Int) -> List<Text> {
  claim result.size == headings.size
  claim result[0] == transformer_name(id) and result[1] == time_label(slot)

  // Each figure reads back to the watt.
  claim watts_in(result[2]) == 2 * load.known_wh
  claim watts_in(result[3]) == rated_watts
  claim watts_in(result[4]) == rated_watts - 2 * load.known_wh

  claim result[5].to_int() == load.missing
  claim result[6] == if load.missing == 0 { "" } else { caution }

  (carried, rating) = (Kilowatts.units(load.watts()), Kilowatts.units(rated_watts))
  [
    transformer_name(id),
    time_label(slot),
    "{carried}",
    "{rating}",
    "{rating - carried}",
    "{load.missing}",
    if load.is_complete() { "" } else { caution },
  ]
}

spec fn watts_in(cell: Str) -> Int? { Kilowatts.read(cell).map(figure => figure.units) }

// Nobody is told that there's room on the strength of a reading that never came. A row is without
// its caution just if every meter on that transformer reported.
pub proof fn gaps_are_marked(
  usage: TownUsage,
  records: Records,
  id: TransformerId,
  slot: Slot,
  rated_watts: Int,
) {
  claim if cells(id, slot, curve(usage, records, id)[slot], rated_watts) returns row {
    row[6].is_empty()
      == every meter: MeterId { records[meter] != id or usage[meter][slot] is not none }
  }
}
