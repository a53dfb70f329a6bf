import test_tabs { css, open_tab }
import ../rules/records { Move }
import ../testing/opening { open_audit }
import ../testing/screen { home, text_of }
import ../testing/town_1 { accept_five_moves }

with test_tabs

test "a whole audit corrects all that the readings can show" {
  set_time_limit(2m)
  tab = open_tab("/")
  accept_five_moves(tab)
  tab.click("Show answers")
  expect text_of(tab, "#score") == "You've corrected 5 of 9 mistakes in the records."
  tab.click(css("dialog button", text: "13 Ember Lane"))
  tab.click("Dark")
  tab.click("Accept move to T6")
  tab.click("Reset hours")
  tab.type("From", "168")
  tab.click(home("9 Beacon Hill"))
  tab.click("Accept move to T3")

  tab.click("Show answers")
  expect text_of(tab, "#score") == "You've corrected 7 of 9 mistakes in the records."
  expect tab.texts(css("dialog li:not(.right) .outcome")).map(text => copy text.trim())
    == ["is recorded on T1, but fed by T11.", "is recorded on T6, but fed by T2."]
  tab.click("Back to the desk")
  expect text_of(tab, "#overloaded, #total") == "T10 | at least 20,962.049 kWh"
}

test "a move that spoils a right record is reported, and earns nothing" {
  tab = open_audit(moves: [Move { meter: 3, to: 1 }, Move { meter: 83, to: 4 }])
  tab.click("Show answers")
  expect text_of(tab, "#score")
    == "You've corrected 0 of 9 mistakes in the records. You've also moved 1 meter that had the right record."
  expect tab.count(css("dialog li")) == 10
}
