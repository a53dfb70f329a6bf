// What the page shows when a crew is sent to a home.
import test_tabs { css, open_tab, role }
import ../rules/records { Move }
import ../testing/opening { open_log }
import ../testing/saves { saved_text }
import ../testing/screen { accept_move, home, log_rows, meter_at, send_crew, take_back, text_of }

with test_tabs

test "a crew is sent only on a yes, and moves a weak radio's record and load" {
  tab = open_tab("/")
  tab.click(home("11 Cooper St"))
  tab.click("Send a crew")
  expect tab.screen().contains("Send a crew to 11 Cooper St?")
  tab.click(role(:button, "Cancel"))
  expect text_of(tab, "#open, #standing, #visits") == "9 | Too few readings | 3 visits left"
  expect saved_text(tab) is none

  tab.press_in("Send a crew", "enter")
  tab.press_in("Send it", "enter")
  expect text_of(tab, "#standing, #verdict")
    == "Confirmed by crew | Moved from T6. A crew found that T2 feeds it."
  expect text_of(tab, "#open, #accepted, #total, #visits")
    == "8 | 0 | at least 20,962.049 kWh | 2 visits left"
  expect tab.is_disabled("Undo") and tab.is_disabled("Send a crew") and tab.is_focused("Next")
  expect text_of(tab, `.home[data-standing="confirmed"] .flag`) == "✓"
  expect text_of(tab, "figcaption :is(strong, .count)") == "T2 | 9 meters | T6 | 7 meters"

  tab.click(role(:tab, "Transformers"))
  rows = tab.texts(css("tbody td:nth-child(-n+4)")).join(" | ")
  expect rows.contains("| T2 | 9 | at least 1,677.297 kWh | 321 |")
  expect rows.contains("| T6 | 7 | at least 1,634.300 kWh | 31 |")
}

test "a town has three visits, to any homes, and the next town has three more" {
  tab = open_log()
  for address in ["6 Cooper St", "1 Alder Row", "8 Garden Walk"] { send_crew(tab, address) }
  expect log_rows(tab) == [
    "6 Cooper St | T1 | T11 | Crew visit: its record was wrong",
    "1 Alder Row | T1 | T1 | Crew visit: its record was right",
    "8 Garden Walk | T9 | T10 | Crew visit: its record was wrong",
  ]
  expect text_of(tab, "#open, #load-10 .strain") == "7 | Overloaded ≥ 12 h"

  tab.reload()
  tab.click(home("11 Cooper St"))
  expect text_of(tab, "#visits") == "0 visits left" and tab.is_disabled("Send a crew")
  for step in ["New town", "Open it", "Log"] { tab.click(step) }
  expect text_of(tab, "#address, #visits") == "16 Cooper St | 3 visits left"
  expect log_rows(tab).is_empty()
}

test "a crew undoes a bad move for good, even under the brush that misled" {
  tab = open_log(town_number: 10, moves: [Move { meter: meter_at("14 Foundry St"), to: 11 }])
  expect log_rows(tab) == ["14 Foundry St | T8 | T12 | No evidence kept"]
  expect text_of(tab, "#open") == "10" and tab.is_enabled("Take back 14 Foundry St")

  send_crew(tab, "14 Foundry St")
  expect log_rows(tab)[1] == "14 Foundry St | T12 | T8 | Crew visit: its record was wrong"
  expect text_of(tab, "#open, tbody button") == "9 | Show | Show"
  tab.click("Foundry St")
  tab.type("To", "48")
  expect text_of(tab, "#standing") == "Confirmed by crew"
  expect text_of(tab, ".tests strong") == "64 m | 48 shared | 0.72 vs 0.49"
}

test "a crew goes off the brushed streets too, and finds the wiring at the week's end" {
  tab = open_tab("/")
  tab.click("Alder Row")
  tab.type("To", "144")
  send_crew(tab, "9 Beacon Hill")
  expect text_of(tab, "#open, .transformer.recorded, #standing") == "8 | T3 | Not brushed"

  // These days would send it back to T4.
  tab.click("Reset streets")
  expect tab.count(css(".tests .passed")) == 3 and tab.is_disabled("No move to accept")
  tab.press("a")
  expect text_of(tab, "#accepted, #standing") == "0 | Confirmed by crew"
}

test "Undo stops at a visit, and Take back reaches past it" {
  tab = open_log()
  accept_move(tab, "8 Garden Walk", "T10")
  send_crew(tab, "11 Cooper St")
  accept_move(tab, "9 Alder Row", "T1")
  for _ in 0..2 { tab.press("ctrl+z") }
  expect log_rows(tab).size == 2 and tab.is_disabled("Undo") and tab.count(css(".toast")) == 0
  take_back(tab, "8 Garden Walk")
  expect log_rows(tab) == ["11 Cooper St | T6 | T2 | Crew visit: its record was wrong"]
}
