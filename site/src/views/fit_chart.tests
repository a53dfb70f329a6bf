import test_tabs { BrowserTab, css, open_tab, role, wait }
import ../made_up/town
import ../testing/model
import ../testing/opening { open_desktop }
import ../testing/screen { dot, log_rows, meter_at, mouse_drag, shows_fit, text_of }
import ../testing/town_1 { t10 }

with test_tabs

fn middle(tab: BrowserTab, target: Str) -> (F64, F64) {
  box = tab.bounding_box(target)
  (box.x + box.width / 2.0, box.y + box.height / 2.0)
}

// Reads a height off the chart as a person would, by the lines that are labeled 1.00 and 0.00.
fn fit_at(tab: BrowserTab, y: F64) -> F64 {
  levels = tab.bounding_boxes(css(".level"))
  (levels[2].y - y) / (levels[2].y - levels[0].y)
}

fn is_in_column(tab: BrowserTab, meter: Int, name: Str) -> Bool {
  column = tab.bounding_box(css(".columns-behind span", text: name))
  column.x < middle(tab, dot(meter)).0 < column.x + column.width
}

test "every dot is labeled with its meter's fit" {
  (tab, readings) = (open_tab("/"), town.make_up(1))
  (lines, week) = (model.wiggles(readings), List.filled_by(336, slot => slot))
  recorded = readings.wiring.recorded
  for meter in meters.filter(meter => meter != 37) {
    group = meters.filter(other => recorded[other] == recorded[meter]).map(other => Int(other))
    shown = tab.name_of(dot(meter)).cut_last(' ').1 else ""
    expect shows_fit(shown, model.fit(lines, meter, group, week))
  }

  expect tab.name_of(dot(37)) == "11 Cooper St: fit –"
}

test "a dot stands at its fit, and changes column when its move is accepted" {
  tab = open_tab("/")
  tab.set_reduced_motion(true)
  better = model.fit(model.wiggles(town.make_up(1)), 83, t10, List.filled_by(336, slot => slot))
  expect is_in_column(tab, 83, "T9") and fit_at(tab, middle(tab, dot(83)).1).is_near(0.05, 0.02)
  expect fit_at(tab, tab.bounding_box(css(`[data-stem="83"]`)).y).is_near(better, 0.02)
  expect fit_at(tab, middle(tab, dot(37)).1) < -0.25

  tab.click("Accept move to T10")
  expect is_in_column(tab, 83, "T10") and fit_at(tab, middle(tab, dot(83)).1).is_near(better, 0.02)
  expect tab.count(css(".stem")) == 4
}

test "a dot picks its meter, and only the brushed streets have dots" {
  tab = open_tab("/")
  tab.click(dot(44))
  expect text_of(tab, "#address") == "9 Dynamo Way"
  tab.click("Alder Row")
  expect tab.count(css(".dot")) == 8
}

const panel = css(".fits")

// Where an element's middle is in the chart's panel, which stays the same when the page scrolls.
fn place(tab: BrowserTab, target: Str) -> (F64, F64) {
  ((x, y), box) = (middle(tab, target), tab.bounding_box(panel))
  (x - box.x, y - box.y)
}

fn dot_place(tab: BrowserTab, wanted: Str) -> (F64, F64) { place(tab, dot(meter_at(wanted))) }

fn tooltips_at(tab: BrowserTab, spot: (F64, F64)) -> List<Text> {
  tab.point_at(panel, spot.0, spot.1)
  wait(500ms)
  tab.texts(role(:tooltip))
}

// Gives the home that's chosen afterward.
fn click_at(tab: BrowserTab, spot: (F64, F64)) -> Text {
  tab.point_at(panel, spot.0, spot.1)
  tab.pointer_down()
  tab.pointer_up()
  text_of(tab, "#address")
}

test "a dot's middle names and chooses its own home, and a click far from any does nothing" {
  set_time_limit(2m)
  tab = open_desktop()
  expect tooltips_at(tab, dot_place(tab, "3 Alder Row")) == ["3 Alder Row: fit 0.88"]
  for wanted in ["3 Alder Row", "5 Alder Row"] {
    expect click_at(tab, dot_place(tab, wanted)) == wanted
  }

  column = place(tab, css(".columns-behind span", text: "T3"))
  empty = (column.0, place(tab, css(".level span", text: "0.00")).1)
  expect tooltips_at(tab, empty).is_empty() and click_at(tab, empty) == "5 Alder Row"
}

test "Accept moves the home whose dot was clicked, and not the chosen one beside it" {
  tab = open_desktop(town_number: 8)
  expect text_of(tab, "#address") == "13 Ember Lane"
  expect click_at(tab, dot_place(tab, "15 Ember Lane")) == "15 Ember Lane"
  tab.click("Accept move to T6")
  [row] = log_rows(tab) else panic("one move was accepted")
  expect row.starts_with("15 Ember Lane | T10 | T6 |") and row.contains("327 shared, 0.88 vs 0.06")
}

test "a press may slip a little, but one that's dragged away chooses nothing" {
  tab = open_desktop()
  (x, y) = dot_place(tab, "9 Alder Row")
  for (slip, chosen) in [(30.0, "8 Garden Walk"), (6.0, "9 Alder Row")] {
    mouse_drag(tab, panel, (x, y), (x, y - slip))
    expect text_of(tab, "#address") == chosen
  }
}

test "Tab skips the dots, but one that's pressed with no pointer chooses its own home" {
  tab = open_tab("/")
  expect tab.count(css(`.fits [tabindex="-1"]`)) == 96
  tab.press_in(dot(1), "enter")
  expect text_of(tab, "#address") == "3 Alder Row"
}
