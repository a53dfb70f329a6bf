import test_tabs { BrowserTab, css, open_tab, role, wait }
import ../made_up/town
import ../rules/records { Move }
import ../testing/opening { open_audit }
import ../testing/screen { meter_at, text_of }
import ../testing/town_1 { t10 }

with test_tabs

fn cells(tab: BrowserTab, place: Int) -> List<Text> {
  tab.texts(css("tbody td:nth-child({place})"))
}

fn watt_hours(shown: Str) -> Int {
  shown.replace("at least ", "").replace(" kWh", "").replace(",", "").replace(".", "").to_int()
    else panic("{shown} isn't in kWh")
}

test "the meters are listed worst fit first, and an address opens its meter" {
  tab = open_tab("/")
  expect cells(tab, 1)[..3] == ["9 Dynamo Way", "2 Foundry St", "9 Alder Row"]
  expect cells(tab, 2)[..3] == ["T8", "T7", "T2"] and cells(tab, 6)[..3] == ["T7", "T11", "T1"]
  expect watt_hours(cells(tab, 7)[0]) == town.make_up(1).usage[44].sum(wh => Int(wh else 0))

  tab.click(role(:button, "9 Dynamo Way"))
  expect tab.is_focused(css("#address")) and text_of(tab, "#address") == "9 Dynamo Way"
  expect cells(tab, 3)[0] == text_of(tab, ".lane.recorded .readout")[4..]
  expect text_of(tab, ".tests").contains("{cells(tab, 4)[0]} shared")

  tab.click("Alder Row")
  expect cells(tab, 5) == ["Move suggested"] + List<Text>.filled(7, "Fits its record")
}

test "the transformers add up to the town's total after a move" {
  (tab, readings) = (open_tab("/"), town.make_up(1))
  tab.click(role(:tab, "Transformers"))
  tab.click("Accept move to T10")
  expect cells(tab, 2).join(" ") == "9 8 7 9 7 8 8 8 7 9 8 8"
  expect cells(tab, 3).sum(shown => watt_hours(shown)) == 20_962_049

  weeks = (t10 + [83]).map(meter => readings.usage[meter])
  expect watt_hours(cells(tab, 3)[9]) == weeks.sum(week => week.sum(wh => Int(wh else 0)))
  expect cells(tab, 4)[9] == "{weeks.sum(week => week.count(wh => wh is none))}"
  expect [5, 6, 7].map(place => cells(tab, place)[9])
    == ["at least 37.9 kW", "30 kW", "Overloaded ≥ 12 h"]

  tab.click(role(:button, "T3"))
  expect text_of(tab, "figcaption strong") == "T3 | T10"
}

test "each transformer's row follows the readings, with no gaps, a few, many, or no meters" {
  readings = town.make_up(1)
  gaps = readings.usage.map(week => week.count(wh => wh is none))

  // The meters are sorted by how many readings they lost, and one that lost two stands alone.
  alone = gaps.find(2) else panic("no meter lost just two")
  moves =
    meters.map(meter => Move { meter, to: if meter == alone { 11 } else { min(gaps[meter], 9) } })
  tab = open_audit(moves: moves)
  tab.click(role(:tab, "Transformers"))

  var overloads = List<Text>()
  for id in transformers {
    group = moves.filter(move => move.to == id).map(move => move.meter)
    loads = List.filled_by(336, slot => group.sum(meter => Int(readings.usage[meter][slot] else 0)))
    (peak, missing) = (2 * (loads.max() else 0), group.sum(meter => gaps[meter]))
    [count, wh, lost, shown_peak, state] =
      [2, 3, 4, 5, 7].map(place => cells(tab, place)[id]) else panic("five cells were read")
    expect (count, watt_hours(wh), lost) == ("{group.size}", loads.sum(), "{missing}")
    expect wh.starts_with("at least ") == (missing > 0)
    expect shown_peak
      == "{if missing > 0 { "at least " } else { "" }}{peak / 1000}.{peak / 100 % 10} kW"
    if peak > readings.rated_watts[id] {
      expect state.starts_with("Overloaded") and state.contains("≥") == (missing > 0)
      overloads.push(state)
    } else {
      expect state == if missing > 0 { "No overload seen" } else { "Within its rating" }
    }
  }

  expect not overloads.is_empty() and tab.texts(css("tbody .danger")) == overloads
  expect text_of(tab, "#total") == "at least 20,962.049 kWh"
}

test "a week with gaps isn't passed off as all that a home used" {
  // This home's radio got 35 of its 336 readings through.
  tab = open_tab("/")
  tab.type(css(`input[type="search"]`), "11 Cooper St")
  wait(1s)
  row = cells(tab, 1).find("11 Cooper St") else panic("it isn't listed")
  expect cells(tab, 7)[row] == "at least 20.286 kWh"
}

test "a home's week is stated outright just if all its readings arrived" {
  (tab, readings) = (open_tab("/"), town.make_up(1))
  tab.click("Alder Row")
  weeks = cells(tab, 1).map(address => readings.usage[meter_at(address)])
  has_gaps = weeks.map(week => week.has(none))
  expect has_gaps.has(true) and has_gaps.has(false)
  expect cells(tab, 7).map(shown => shown.starts_with("at least ")) == has_gaps
  expect cells(tab, 7).map(shown => watt_hours(shown))
    == weeks.map(week => week.sum(wh => Int(wh else 0)))
}
