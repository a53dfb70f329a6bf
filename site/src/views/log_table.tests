import test_tabs { css, role }
import ../rules/plan { meters }
import ../rules/records { Move }
import ../screen { accept_move, home, log_rows, meter_at, open_log, text_of }

with test_tabs

const garden_walk =
  "8 Garden Walk | T9 | T10 | 68 m, 336 shared, 0.92 vs 0.05 Whole week · All day · Every street"

const ember_lane =
  "7 Ember Lane | T9 | T10 | 68 m, 333 shared, 0.90 vs −0.14 Whole week · All day · Every street"

test "each move is listed, oldest first, with its evidence as it stood" {
  tab = open_log()
  expect log_rows(tab).is_empty() and tab.screen().contains("Nothing yet.")
  accept_move(tab, "8 Garden Walk", "T10")
  accept_move(tab, "7 Ember Lane", "T10")
  expect log_rows(tab) == [garden_walk, ember_lane]

  tab.reload()
  tab.click(role(:tab, "Log"))
  for step in ["Dark", "Alder Row"] { tab.click(step) }
  expect log_rows(tab) == [garden_walk, ember_lane]
}

test "Show chooses a row's home, and restores its hours, part of day and streets" {
  tab = open_log()
  for step in ["Garden Walk", "Ember Lane", "Dark"] { tab.click(step) }
  tab.type("From", "48")
  tab.type("To", "289")
  tests = tab.texts(css(".tests strong")).join(", ")
  tab.click("Accept move to T10")
  expect log_rows(tab) == [
    "8 Garden Walk | T9 | T10 | {tests} Tue 00:00 to Sun 00:30 · Dark · Ember Lane, Garden Walk",
  ]

  for step in ["Reset hours", "Reset streets", "Alder Row"] { tab.click(step) }
  tab.press_in("Show 8 Garden Walk", "enter")
  expect text_of(tab, `#address, #hours, .side:not(.case) [aria-pressed="true"]`).lower_ascii()
    == "ember lane | garden walk | tue 00:00 to sun 00:30 · 121 readings | dark | 8 garden walk"
  expect (tab.value("From"), tab.value("To")) == ("48", "289") and tab.is_focused(css("#address"))
}

test "moves that were saved earlier have no evidence, and Show leaves the brush alone" {
  meter = meter_at("9 Beacon Hill")
  tab = open_log(moves: [Move { meter, to: 2 }, Move { meter, to: 3 }])
  expect log_rows(tab)
    == ["9 Beacon Hill | T4 | T3 | No evidence kept", "9 Beacon Hill | T3 | T4 | No evidence kept"]
  tab.click("Dark")
  tab.click(css(`tr[aria-rowindex="2"] button`, text: "Show"))
  expect text_of(tab, "#hours, #address") == "Mon 00:00 to Sun 24:00 · 168 readings | 9 Beacon Hill"
}

test "a long log has all its rows" {
  tab = open_log(moves: meters.map(meter => Move { meter, to: (meter + 5) % 12 }))
  expect log_rows(tab).size == 96
}
