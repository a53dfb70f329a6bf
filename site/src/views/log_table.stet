// The log: what was done to the records and why, oldest first.
import fields { Fields }
import extra/data_table { column }
import ../rules/logbook { Row }
import ../rules/plan { transformer_name }
import ../state/desk
import ../state/focus
import ./changes
import ./wording { brush_text, fit_text }

// `id` stays the same when another row is taken back, so no button passes to the next row.
data Line { key id: Text, at: Int, address: Text, from: Text, to: Text, why: Text, figures: Text? }

Line is Fields

fn line_at(at: Int) -> Line {
  row = desk.log[at]
  from = logbook.origin(desk.original, desk.log, at)
  Line {
    id: "{row.meter}-{desk.log[..at].count(earlier => earlier.meter == row.meter)}",
    at,
    address: plan.address(row.meter),
    from: transformer_name(from),
    to: transformer_name(row.to),
    why: match row.basis {
      :not_kept => "No evidence kept"
      :evidence(kept) => brush_text(kept.brush)
      :visit => "Crew visit: its record was {if from == row.to { "right" } else { "wrong" }}"
    },
    figures: figures(row),
  }
}

fn figures(row: Row) -> Text? {
  :evidence(kept) = row.basis else return none
  "{kept.distance} m, {kept.shared} shared, {fit_text(kept.fit)} vs {fit_text(kept.recorded_fit)}"
}

pub view LogTable() {
  live columns = [
    column("address", "Address", sortable: false, width: 150),
    column("from", "From", sortable: false, width: 70),
    column("to", "To", sortable: false, width: 70),
    column("why", "Evidence", sortable: false),
    data_table.actions_column("Actions", width: 190),
  ]
  live lines = List.filled_by(desk.log.size, at => line_at(at))
  live table = data_table.table(@lines, line => line.id, @columns, is_paged: false)

  <data_table.Table
    table={@table}
    label="Log"
    empty="Nothing yet. Accept a move or send a crew, and it's listed here."
  >
    // The usual body draws only the rows in view, and these vary in height and scroll with the
    // page.
    view body() {
      for line in @lines {
        row = @table.row_at(line.at) else continue
        <data_table.TableRow table={@table} index={line.at} row={row}>
          view cell(shown, field) {
            match field {
              "why" => <Why line={shown}/>
              "actions" => <Actions line={shown}/>
              else => "{@table.cell_text(shown, field)}"
            }
          }
        </data_table.TableRow>
      }
    }
  </data_table.Table>
}

view Why(line: Line) {
  <span class="why">
    if line.figures is some(figures) { <strong>{figures}</strong>" " }
    <span>{line.why}</span>
  </span>
}

view Actions(line: Line) {
  fn show() {
    focus.show_row(desk.log[line.at])
    Window.focus("address")
  }

  <span class="actions">
    <button class="small" aria-label="Show {line.address}" on.click={show()}>"Show"</button>
    if logbook.can_take_back(desk.log, line.at) {
      <button
        class="small"
        aria-label="Take back {line.address}"
        on.click={changes.take_back(line.at)}
      >
        "Take back"
      </button>
    }
  </span>
}
