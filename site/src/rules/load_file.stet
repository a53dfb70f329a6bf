// The load charts as a CSV file, for a spreadsheet.
import csv
import ./load { Load }
import ./plan { TransformerId, transformer_count, transformer_name }
import ./week { Slot, slot_count, time_label }

// Its units are watts, so no figure is rounded.
type Kilowatts = Decimal(3)

const headings: List<Text> = [
  "Transformer", "Time", "Load kW", "Rating kW", "Spare kW", "Missing readings", "Note",
]

const caution = "Load is at least this and spare is at most this"

pub fn name(town_number: Int) -> Text { "town-{town_number}-loads.csv" }

// Both lists have an item for each transformer. The text has no byte-order mark, which isn't ASCII.
pub fn text(curves: [List<Load>], rated_watts: [Int]) -> Text {
  // `for_people` would quote each row that has a minus. No cell is typed in, so none is a formula.
  var sheet = csv.Writer.for_programs(',')
  sheet.write_row(headings)
  for row in rows(curves, rated_watts) { sheet.write_row(row) }

  sheet.take_text()
}

fn rows(curves: [List<Load>], rated_watts: [Int]) -> List<List<Text>> {
  List.filled_by(transformer_count * slot_count, at => {
    (id, slot) = (at / slot_count, at % slot_count)
    cells(id, slot, curves[id][slot], rated_watts[id])
  })
}

// The figures stay plain numbers where readings are missing, so the last two cells say so.
fn cells(id: TransformerId, slot: Slot, load: Load, rated_watts: Int) -> List<Text> {
  (carried, rating) = (Kilowatts.units(load.watts()), Kilowatts.units(rated_watts))
  [
    transformer_name(id),
    time_label(slot),
    "{carried}",
    "{rating}",
    "{rating - carried}",
    "{load.missing}",
    if load.is_complete() { "" } else { caution },
  ]
}
