import test_tabs { css, open_tab }
import ../made_up/town
import ../testing/model
import ../testing/screen { home, points, shows_fit, text_of }
import ../testing/town_1 { t10, t9 }

with test_tabs

// The page rounds to a hundredth of a volt four times on the way to a group's line.
fn follows(drawn: [(Int, F64)], expected: [F64?]) -> Bool {
  drawn.size == expected.count(value => value is not none)
    and drawn.all(
      ((slot, value)) => expected[slot] is some(volts) and value.is_near(100.0 * volts, 3.0)
    )
}

test "each trace is drawn from the right meters" {
  tab = open_tab("/")
  lines = model.wiggles(town.make_up(1))
  rest_of_t9 = t9.filter(meter => meter != 83)
  expect follows(points(tab, ".lane.recorded .trace.meter"), lines[83])
  expect follows(points(tab, ".lane.rival .trace.meter"), lines[83])
  expect follows(
    points(tab, ".lane.recorded .trace.group"),
    List.filled_by(336, slot => model.group_average(lines, rest_of_t9, slot)),
  )
  expect follows(
    points(tab, ".lane.rival .trace.group"),
    List.filled_by(336, slot => model.group_average(lines, t10, slot)),
  )
  expect text_of(tab, ".group-name") == "Rest of T9, as recorded | Homes on T10"

  week = List.filled_by(336, slot => slot)
  expect shows_fit(text_of(tab, ".lane.recorded .readout")[4..], model.fit(lines, 83, t9, week))
  expect shows_fit(text_of(tab, ".lane.rival .readout")[4..], model.fit(lines, 83, t10, week))
}

test "the groups' traces follow the accepted moves" {
  tab = open_tab("/")
  tab.click("Accept move to T10")
  tab.click(home("7 Ember Lane"))
  lines = model.wiggles(town.make_up(1))
  rest_of_t9 = t9.filter(meter => meter != 83 and meter != 67)
  expect follows(
    points(tab, ".lane.recorded .trace.group"),
    List.filled_by(336, slot => model.group_average(lines, rest_of_t9, slot)),
  )
  expect follows(
    points(tab, ".lane.rival .trace.group"),
    List.filled_by(336, slot => model.group_average(lines, t10 + [83], slot)),
  )
}

test "the raw trace is just the readings that arrived, and changes no verdict" {
  tab = open_tab("/")
  tab.click(home("11 Cooper St"))
  tab.click("Raw")
  raw = town.make_up(1).volts[37]
  expect points(tab, ".lane.recorded .trace.meter")
    == List.filled_by(336, slot => slot).filter_map(slot => some((slot, F64(try raw[slot]))))
  expect text_of(tab, ".lane .readout") == "fit – | fit –"
  expect text_of(tab, "#suggested") == "5"
}

test "pointing at a gap says that there's no reading" {
  tab = open_tab("/")
  tab.click(home("11 Cooper St"))
  tab.point_at(css(".lane.rival svg"), 0.5, 10.0)
  expect text_of(tab, ".lane.rival .readout").starts_with("Mon 00:00: no reading vs ")
  tab.hover(css("h1"))
  expect text_of(tab, ".lane.rival .readout") == "fit –"
}

test "pointing at a half-hour reads out the meter's voltage and the group's" {
  tab = open_tab("/")
  tab.click("Raw")
  tab.point_at(css(".lane.rival svg"), 85.5, -24_000.0)
  volts = town.make_up(1).volts
  own = F64(volts[83][85] else panic("a gap")) / 100.0
  arrived = t10.filter_map(meter => volts[meter][85])
  group = F64(arrived.sum() / arrived.size) / 100.0
  expect text_of(tab, ".lane.rival .readout")
    == "Tue 18:30: {own.to_fixed(2)} V vs {group.to_fixed(2)} V"
}

test "a brush that holds no half-hours says so in place of the traces, and how to get some" {
  tab = open_tab("/")
  tab.type("To", "10")
  tab.click("Daylight")
  expect text_of(tab, ".traces .empty")
    == "No half-hours are brushed, because Daylight (06–18) leaves out all of Mon 00:00 to Mon 05:00. Choose All day, or brush more hours."
  tab.click("All day")
  expect tab.count(css(".traces .empty")) == 0
  expect points(tab, ".lane.recorded .trace.meter").size == 10
}

test "under any brush, the voltage panel either draws a trace or says why it can't" {
  set_time_limit(2m)
  tab = open_tab("/")

  // This home has few readings, and its neighbors aren't on Harbor Road.
  if each(false, true) {
    tab.click("Harbor Road")
    tab.click(home("11 Cooper St"))
  }

  // Each of these begins or ends at dawn or at dusk, or is a half-hour beyond that.
  for (start, end) in [(0, 1), (0, 12), (0, 13), (12, 36), (35, 60), (36, 60)] {
    tab.type("To", "{end}")
    tab.type("From", "{start}")
    for part in ["All day", "Daylight", "Dark"] {
      tab.click(part)
      sentence = text_of(tab, ".traces .empty")
      expect sentence.is_empty() == (tab.count(css(`.trace[d^="M"]`)) > 0)
      expect sentence.starts_with("No half-hours are brushed")
        == text_of(tab, "#hours").contains("· 0 readings")
    }
  }
}

test "the loads stop reading out a half-hour of traces that went from under the pointer" {
  tab = open_tab("/")
  tab.type("To", "10")
  tab.point_at(css(".lane.rival svg"), 2.5, 10.0)
  expect text_of(tab, "#load-9 .figures").starts_with("Mon 01:00: ")
  tab.press_in("Daylight", "enter")
  tab.hover(css("h1"))
  expect text_of(tab, "#load-9 .figures").starts_with("Peak ")
}
