import test_tabs { BrowserTab, css, open_tab, role }
import ../made_up/town
import ../screen { t10, text_of }

with test_tabs

fn cells(tab: BrowserTab, place: Int) -> List<Text> {
  tab.texts(css("tbody td:nth-child({place})"))
}

fn watt_hours(shown: Str) -> Int {
  shown.replace(" kWh", "").replace(",", "").replace(".", "").to_int()
    else panic("{shown} isn't in kWh")
}

test "the meters are listed worst fit first, and an address opens its meter" {
  tab = open_tab("/")
  expect cells(tab, 1)[..3] == ["9 Dynamo Way", "2 Foundry St", "9 Alder Row"]
  expect cells(tab, 2)[..3] == ["T8", "T7", "T2"] and cells(tab, 6)[..3] == ["T7", "T11", "T1"]
  expect watt_hours(cells(tab, 7)[0]) == town.make_up(1).usage[44].sum(wh => Int(wh else 0))

  tab.click(role(:button, "9 Dynamo Way"))
  expect tab.is_focused(css("#address")) and text_of(tab, "#address") == "9 Dynamo Way"
  expect cells(tab, 3)[0] == text_of(tab, ".lane.recorded .readout")[4..]
  expect text_of(tab, ".tests").contains("{cells(tab, 4)[0]} shared")

  tab.click("Alder Row")
  expect cells(tab, 5) == ["Move suggested"] + List<Text>.filled(7, "Fits its record")
}

test "the transformers add up to the town's total after a move" {
  (tab, readings) = (open_tab("/"), town.make_up(1))
  tab.click(role(:tab, "Transformers"))
  tab.click("Accept move to T10")
  expect cells(tab, 2).join(" ") == "9 8 7 9 7 8 8 8 7 9 8 8"
  expect cells(tab, 3).sum(shown => watt_hours(shown)) == 20_962_049

  weeks = (t10 + [83]).map(meter => readings.usage[meter])
  expect watt_hours(cells(tab, 3)[9]) == weeks.sum(week => week.sum(wh => Int(wh else 0)))
  expect cells(tab, 4)[9] == "{weeks.sum(week => week.count(wh => wh is none))}"
  expect [5, 6, 7].map(place => cells(tab, place)[9])
    == ["at least 37.9 kW", "30 kW", "Overloaded ≥ 12 h"]

  tab.click(role(:button, "T3"))
  expect text_of(tab, "figcaption strong") == "T3 | T10"
}
