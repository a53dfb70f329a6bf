import test_tabs { css, role, wait }
import ../rules/plan { meters }
import ../rules/records { Move }
import ../testing/opening { open_desktop, open_log }
import ../testing/screen {
  accept_move, both_fits, brushed_streets, log_rows, logged_homes, meter_at, send_crew, take_back,
  text_of,
}
import ../testing/town_1 { accept_five_moves, five_homes }

with test_tabs

const garden_walk_row =
  "8 Garden Walk | T9 | T10 | 68 m, 336 shared, 0.92 vs 0.05 Whole week · All day · Every street"

const ember_lane_row =
  "7 Ember Lane | T9 | T10 | 68 m, 333 shared, 0.90 vs −0.14 Whole week · All day · Every street"

test "each move is listed, oldest first, with its evidence as it stood" {
  tab = open_log()
  expect log_rows(tab).is_empty() and tab.screen().contains("Nothing yet.")
  accept_move(tab, "8 Garden Walk", "T10")
  accept_move(tab, "7 Ember Lane", "T10")
  expect log_rows(tab) == [garden_walk_row, ember_lane_row]

  tab.reload()
  tab.click(role(:tab, "Log"))
  for step in ["Dark", "Alder Row"] { tab.click(step) }
  expect log_rows(tab) == [garden_walk_row, ember_lane_row]
}

test "Show chooses a row's home, and restores its hours, part of day and streets" {
  tab = open_log()
  for step in ["Garden Walk", "Ember Lane", "Dark"] { tab.click(step) }
  tab.type("From", "48")
  tab.type("To", "289")
  tests = tab.texts(css(".tests strong")).join(", ")
  tab.click("Accept move to T10")
  expect log_rows(tab) == [
    "8 Garden Walk | T9 | T10 | {tests} Tue 00:00 to Sun 00:30 · Dark · Ember Lane, Garden Walk",
  ]

  for step in ["Reset hours", "Reset streets", "Alder Row"] { tab.click(step) }
  tab.press_in("Show 8 Garden Walk", "enter")
  expect text_of(tab, `#address, #hours, .side:not(.case) [aria-pressed="true"]`).lower_ascii()
    == "ember lane | garden walk | tue 00:00 to sun 00:30 · 121 readings | dark | 8 garden walk"
  expect (tab.value("From"), tab.value("To")) == ("48", "289") and tab.is_focused(css("#address"))
}

test "Show leaves the brush alone for a visit, and clears it for a move that had none" {
  tab = open_desktop()
  accept_move(tab, "8 Garden Walk", "T10")
  send_crew(tab, "6 Cooper St")
  for step in ["Dark", "Alder Row"] { tab.click(step) }
  tab.type("From", "48")

  tab.click("Show 6 Cooper St")
  expect text_of(tab, "#address, #standing") == "6 Cooper St | Not brushed"
  expect brushed_streets(tab) == ["Alder Row"] and tab.attribute("Dark", "aria-pressed") == "true"
  expect text_of(tab, "#hours") == "Tue 00:00 to Sun 24:00 · 144 readings"

  tab.click("Show 8 Garden Walk")
  expect text_of(tab, "#hours, #address") == "Mon 00:00 to Sun 24:00 · 336 readings | 8 Garden Walk"
  expect tab.is_disabled("Reset hours") and tab.is_disabled("Reset streets")
}

test "moves that were saved earlier have no evidence, and Show leaves the brush alone" {
  meter = meter_at("9 Beacon Hill")
  tab = open_log(moves: [Move { meter, to: 2 }, Move { meter, to: 3 }])
  expect log_rows(tab)
    == ["9 Beacon Hill | T4 | T3 | No evidence kept", "9 Beacon Hill | T3 | T4 | No evidence kept"]
  tab.click("Dark")
  tab.click(css(`tr[aria-rowindex="2"] button`, text: "Show"))
  expect text_of(tab, "#hours, #address") == "Mon 00:00 to Sun 24:00 · 168 readings | 9 Beacon Hill"
}

test "a long log has all its rows" {
  tab = open_log(moves: meters.map(meter => Move { meter, to: (meter + 5) % 12 }))
  expect log_rows(tab).size == 96
}

test "Take back removes that move alone, and the other keeps its evidence" {
  tab = open_log()
  accept_move(tab, "8 Garden Walk", "T10")
  accept_move(tab, "7 Ember Lane", "T10")
  expect text_of(tab, "#load-10 .strain") == "Overloaded ≥ 18.5 h"

  take_back(tab, "8 Garden Walk")
  expect log_rows(tab) == [ember_lane_row]
  expect text_of(tab, "#load-10 .strain") == "Overloaded ≥ 8.5 h"
  expect text_of(tab, "#address, #accept") == "8 Garden Walk | Accept move to T10"
  expect both_fits(tab) == "0.93 vs −0.13"
}

test "only a home's latest move can be taken back" {
  meter = meter_at("9 Beacon Hill")
  tab = open_log(moves: [Move { meter, to: 2 }, Move { meter, to: 3 }, Move { meter: 4, to: 0 }])
  expect text_of(tab, "tbody button") == "Show | Show | Take back | Show | Take back"
  take_back(tab, "9 Beacon Hill")
  expect log_rows(tab)
    == ["9 Beacon Hill | T4 | T3 | No evidence kept", "9 Alder Row | T2 | T1 | No evidence kept"]
  expect text_of(tab, "tbody button") == "Show | Take back | Show | Take back"
}

test "a double click or a second Enter takes back one move, and the focus stays in the log" {
  tab = open_log(moves: meters[..4].map(meter => Move { meter, to: 1 }))
  tab.double_click("Take back 3 Alder Row")
  expect text_of(tab, "#accepted") == "4"
  tab.double_click("Take it back")
  expect text_of(tab, "#accepted") == "3" and tab.count(role(:dialog)) == 0
  tab.press_in("Take back 1 Alder Row", "enter")
  tab.press_in("Take it back", "enter")
  tab.press("enter")
  expect text_of(tab, "#accepted") == "2"
  expect tab.count(css(`[role="tabpanel"]:focus-within`)) == 1
}

test "two taps on Take back, half a second apart, leave the other rows" {
  set_time_limit(2m)
  tab = open_log()
  accept_five_moves(tab)
  tab.resize(390, 844)

  // At the page's very end, losing a row would scroll it, and the next wouldn't slide into place.
  tab.focus("Take back 8 Garden Walk")
  tab.scroll_by("Take back 8 Garden Walk", 0.0, -300.0)
  button = tab.bounding_box("Take back 8 Garden Walk")
  for _ in 0..2 {
    topmost = css(if tab.count(role(:dialog)) > 0 { "dialog" } else { "html" })
    box = tab.bounding_box(topmost)
    tab.finger_down(topmost, button.x - box.x + 20.0, button.y - box.y + 10.0)
    tab.finger_up()
    wait(500ms)
  }

  expect logged_homes(tab).ends_with(five_homes[1..])
}
