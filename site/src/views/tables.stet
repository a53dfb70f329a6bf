// The same findings as tables, to sort and search, and to reach any meter with a keyboard.
import fields { Fields }
import extra/data_table { column }
import widgets/tabs
import ../rules/load { Energy }
import ../rules/plan { MeterId, TransformerId, meters, transformer_name, transformers }
import ../rules/records { members }
import ../rules/series { Fit }
import ../rules/survey
import ../state/brush
import ../state/desk
import ../state/focus
import ./log_table { LogTable }
import ./wording { energy, fit_text, power, standing, strain_text }

table Sheet    | label: Str {
  meters       | "Meters"
  transformers | "Transformers"
  log          | "Log"
}

pub view Tables() {
  var sheet = Sheet.meters

  <section class="panel" aria-label="Tables">
    <tabs.Tabs
      id="tables"
      aria-label="Tables"
      items={Sheet.all}
      selected={@sheet}
      on.select={@sheet = value}
    >
      view label(tab) { {tab.label} }
    </tabs.Tabs>
    <tabs.Panel id="tables">
      match @sheet {
        :meters => <MeterTable/>
        :transformers => <TransformerTable/>
        :log => <LogTable/>
      }
    </tabs.Panel>
  </section>
}

data MeterRow {
  meter: MeterId,
  address: Text,
  transformer: Text,
  fit: Fit?,
  shared: Int,
  finding: Text,
  move_to: Text?,
  wh: Int,
}

MeterRow is Fields

fn meter_row(meter: MeterId) -> MeterRow? {
  finding = try brush.findings[meter]
  MeterRow {
    meter,
    address: plan.address(meter),
    transformer: transformer_name(desk.current[meter]),
    fit: finding.fit,
    shared: finding.shared,
    finding: standing(brush.findings[meter]).label,
    move_to: survey.suggestion(brush.findings, meter).map(move => transformer_name(move.to)),
    wh: meter_week(meter).known_wh,
  }
}

fn meter_week(meter: MeterId) -> Energy { load.meter_week(desk.readings.usage, meter) }

view MeterTable() {
  live columns = [
    column("address", "Address", width: 180),
    column("transformer", "Recorded on"),
    column("fit", "Fit", searchable: false),
    column("shared", "Shared readings", searchable: false),
    column("finding", "Finding", filter: true, width: 180),
    column("move_to", "Move to"),
    column("wh", "Used", width: 190, searchable: false),
  ]
  live rows = meters.filter_map(meter => meter_row(meter))
  live table =
    data_table.table(@rows, row => row.address, @columns, default_sort: "fit", is_paged: false)

  fn show(meter: MeterId) {
    focus.pick_meter(meter)
    Window.focus("address")
  }

  <div style.margin-bottom="0.5rem"><data_table.Toolbar table={@table}/></div>
  <data_table.Table table={@table} label="Meters on the brushed streets" style.max-height="26rem">
    view cell(row, field) {
      match field {
        "address" => <button class="link" on.click={show(row.meter)}>{row.address}</button>
        "fit" => "{fit_text(row.fit)}"
        "wh" => "{energy(meter_week(row.meter))}"
        else => "{@table.cell_text(row, field)}"
      }
    }
  </data_table.Table>
}

data TransformerRow {
  id: TransformerId,
  meters: Int,
  wh: Int,
  missing: Int,
  peak: Int,
  rating: Int,
  state: Text,
}

TransformerRow is Fields

fn transformer_row(id: TransformerId) -> TransformerRow {
  TransformerRow {
    id,
    meters: members(desk.current, id).size,
    wh: transformer_week(id).known_wh,
    missing: transformer_week(id).missing,
    peak: desk.strains[id].peak_watts,
    rating: desk.readings.rated_watts[id],
    state: strain_text(desk.strains[id]),
  }
}

fn transformer_week(id: TransformerId) -> Energy {
  load.transformer_week(desk.readings.usage, desk.current, id)
}

view TransformerTable() {
  live columns = [
    column("id", "Transformer"),
    column("meters", "Meters"),
    column("wh", "Used", width: 190),
    column("missing", "Missing readings"),
    column("peak", "Peak"),
    column("rating", "Rating"),
    column("state", "Load", width: 190),
  ]
  live rows = transformers.map(id => transformer_row(id))
  live table = data_table.table(@rows, row => "{row.id}", @columns, is_paged: false)

  fn show(id: TransformerId) {
    focus.pick_rival(id)
    Window.focus("loads-title")
  }

  <data_table.Table table={@table} label="Transformers">
    view cell(row, field) {
      match field {
        "id" => <button class="link" on.click={show(row.id)}>{transformer_name(row.id)}</button>
        "wh" => "{energy(transformer_week(row.id))}"
        "peak" => "{power(row.peak, row.missing == 0)}"
        "rating" => "{row.rating / 1000} kW"
        "state" => <span class.danger={row.peak > row.rating}>{row.state}</span>
        else => "{@table.cell_text(row, field)}"
      }
    }
  </data_table.Table>
}
