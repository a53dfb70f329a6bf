import test_tabs { BrowserTab, css, open_tab }
import ../made_up/town
import ../model
import ../screen { shows_fit, t10, text_of }

with test_tabs

fn dot(meter: Int) -> Text { css(`[data-dot="` + "{meter}" + `"]`) }

fn middle(tab: BrowserTab, target: Str) -> (F64, F64) {
  box = tab.bounding_box(target)
  (box.x + box.width / 2.0, box.y + box.height / 2.0)
}

// Reads a height off the chart as a person would, by the lines that are labeled 1.00 and 0.00.
fn fit_at(tab: BrowserTab, y: F64) -> F64 {
  levels = tab.bounding_boxes(css(".level"))
  (levels[2].y - y) / (levels[2].y - levels[0].y)
}

fn is_in_column(tab: BrowserTab, meter: Int, name: Str) -> Bool {
  column = tab.bounding_box(css(".columns-behind span", text: name))
  column.x < middle(tab, dot(meter)).0 < column.x + column.width
}

test "every dot is labeled with its meter's fit" {
  (tab, readings) = (open_tab("/"), town.make_up(1))
  (lines, week) = (model.wiggles(readings), List.filled_by(336, slot => slot))
  recorded = readings.wiring.recorded
  for meter in meters.filter(meter => meter != 37) {
    group = meters.filter(other => recorded[other] == recorded[meter]).map(other => Int(other))
    shown = tab.name_of(dot(meter)).cut_last(' ').1 else ""
    expect shows_fit(shown, model.fit(lines, meter, group, week))
  }

  expect tab.name_of(dot(37)) == "11 Cooper St: fit –"
}

test "a dot stands at its fit, and changes column when its move is accepted" {
  tab = open_tab("/")
  tab.set_reduced_motion(true)
  better = model.fit(model.wiggles(town.make_up(1)), 83, t10, List.filled_by(336, slot => slot))
  expect is_in_column(tab, 83, "T9") and fit_at(tab, middle(tab, dot(83)).1).is_near(0.05, 0.02)
  expect fit_at(tab, tab.bounding_box(css(`[data-stem="83"]`)).y).is_near(better, 0.02)
  expect fit_at(tab, middle(tab, dot(37)).1) < -0.25

  tab.click("Accept move to T10")
  expect is_in_column(tab, 83, "T10") and fit_at(tab, middle(tab, dot(83)).1).is_near(better, 0.02)
  expect tab.count(css(".stem")) == 4
}

test "a dot picks its meter, and only the brushed streets have dots" {
  tab = open_tab("/")
  tab.click(dot(44))
  expect text_of(tab, "#address") == "9 Dynamo Way"
  tab.click("Alder Row")
  expect tab.count(css(".dot")) == 8
}
