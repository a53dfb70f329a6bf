// What the page shows of a home that the whole week can't judge, once a brush has moved it.
import test_tabs { css, open_tab, role }
import ../rules/records { Move }
import ../testing/opening { open_log }
import ../testing/screen {
  accept_move, chosen_dot_label, home, homes_where, log_rows, meter_at, take_back, text_of,
}

with test_tabs

test "a solar home that was moved after dark is settled, all day and after a reload" {
  tab = open_log()
  expect text_of(tab, "#open") == "9"
  tab.click("Dark")
  accept_move(tab, "13 Ember Lane", "T6")
  expect log_rows(tab) == [
    "13 Ember Lane | T10 | T6 | 64 m, 165 shared, 0.96 vs −0.11 Whole week · Dark · Every street",
  ]

  tab.click("All day")
  tab.reload()
  tab.click(home("13 Ember Lane"))
  expect text_of(tab, "#open, #standing") == "8 | Settled"
  expect text_of(tab, "#verdict")
    == "Moved from T10. It follows the other homes on T6 under the brush that moved it: Whole week · Dark · Every street."
  expect chosen_dot_label(tab) == "13 Ember Lane: fit 0.45"
  expect text_of(tab, `.home[data-standing="settled"] .flag, .key.done`) == "✓ | ✓"

  tab.click("Next")
  tab.click(role(:tab, "Log"))
  tab.click("Show 13 Ember Lane")
  expect text_of(tab, "#address") == "13 Ember Lane"
  expect tab.attribute("Dark", "aria-pressed") == "true"
}

test "the days before a rewiring don't offer to move a settled home back" {
  tab = open_tab("/")
  tab.type("From", "192")
  accept_move(tab, "9 Beacon Hill", "T3")
  tab.type("From", "0")
  tab.type("To", "144")
  expect text_of(tab, "#standing") == "Settled" and tab.is_disabled("No move to accept")
  tab.press_in(css("#address"), "a")
  expect text_of(tab, "#open, #accepted") == "8 | 1" and tab.count(css(".toast")) == 0
  expect text_of(tab, ".tests .passed .name")
    == "T4 is nearby | Enough readings | T4 fits clearly better"
  expect text_of(tab, ".tests strong") == "43 m | 144 shared | 0.92 vs −0.09"
  expect text_of(tab, "#suggested") == "5" and tab.count(css(".proposal, .stem")) == 10

  tab.click("Undo")
  expect text_of(tab, "#open, .transformer.recorded, #standing") == "9 | T4 | Fits its record"
}

test "a home is settled only while its brush passes it, on the records as they now stand" {
  tab = open_log(town_number: 10)
  accept_move(tab, "13 Foundry St", "T8")
  accept_move(tab, "15 Foundry St", "T8")
  for step in ["Foundry St", "Dark"] { tab.click(role(:button, step)) }
  accept_move(tab, "12 Foundry St", "T12")
  row = log_rows(tab)[2]
  expect row.ends_with("0.85 vs −0.01 Whole week · Dark · Foundry St")
  tab.press("r")
  expect text_of(tab, "#open, #standing") == "6 | Settled"

  take_back(tab, "13 Foundry St")
  tab.click(home("12 Foundry St"))
  expect text_of(tab, "#open, .transformer.recorded, #standing") == "8 | T12 | No clear match"
  expect log_rows(tab)[1] == row
  tab.click("Show 12 Foundry St")
  expect chosen_dot_label(tab) == "12 Foundry St: fit 0.67"
}

test "a move with no evidence settles nothing" {
  tab = open_log(moves: [Move { meter: meter_at("13 Ember Lane"), to: 5 }])
  tab.click("Show 13 Ember Lane")
  expect text_of(tab, "#open, #standing") == "9 | No clear match"
}

test "the table names a settled home, Next skips it, and no brush changes Open" {
  tab = open_tab("/")
  tab.click("Dark")
  accept_move(tab, "13 Ember Lane", "T6")
  accept_move(tab, "7 Ember Lane", "T10")
  for step in ["Daylight", "Ember Lane"] { tab.click(role(:button, step)) }
  expect text_of(tab, `tr[aria-rowindex="2"] td:is(:nth-child(1), :nth-child(5))`)
    == "13 Ember Lane | Settled"
  expect text_of(tab, "#open, #address") == "7 | 7 Ember Lane" and tab.is_disabled("Next")

  for step in ["Alder Row", "Ember Lane"] { tab.click(role(:button, step)) }
  tab.click(home("13 Ember Lane"))
  expect text_of(tab, "#open, #standing") == "7 | Not brushed"
  expect homes_where(tab, `[data-standing="settled"]`).is_empty()
}

test "a home that has several rows is settled by its latest" {
  tab = open_log(moves: [Move { meter: meter_at("13 Ember Lane"), to: 8 }])
  tab.click("Show 13 Ember Lane")
  expect text_of(tab, "#open, #standing") == "12 | No clear match"

  for step in ["Dark", "Accept move to T6", "All day"] { tab.click(step) }
  expect log_rows(tab) == [
    "13 Ember Lane | T10 | T9 | No evidence kept",
    "13 Ember Lane | T9 | T6 | 64 m, 165 shared, 0.96 vs −0.03 Whole week · Dark · Every street",
  ]
  expect text_of(tab, "#open, #standing") == "8 | Settled"

  tab.click("Undo")
  expect text_of(tab, "#open, #standing") == "12 | No clear match"
}
