import test_tabs { BrowserTab, css, open_tab }
import ../rules/records { Move }
import ../testing/opening { open_log }
import ../testing/screen { accept_move, mouse_drag, send_crew, take_back, text_of }
import ../testing/town_1 { accept_five_moves }

with test_tabs

fn finish_town_1(tab: BrowserTab) {
  accept_five_moves(tab)
  tab.click("Dark")
  accept_move(tab, "13 Ember Lane", "T6")
  tab.click("Reset hours")
  tab.type("From", "192")
  accept_move(tab, "9 Beacon Hill", "T3")
  expect text_of(tab, "#open, #ending") == "2"
  send_crew(tab, "11 Cooper St")
  send_crew(tab, "6 Cooper St")
}

const finished = "Audit finished. 9 records changed. T10 overloaded."

test "the example in README.md runs as shown" {
  set_time_limit(2m)
  tab = open_tab("/")
  expect text_of(tab, "#open, #address, .tests strong")
    == "9 | 8 Garden Walk | 68 m | 336 shared | 0.92 vs 0.05"
  accept_five_moves(tab)
  shown = "#open, #address, #standing"
  expect text_of(tab, "#overloaded, {shown}") == "4 | T10 | 13 Ember Lane | No clear match"

  for step in ["Dark", "Accept move to T6", "Reset hours"] { tab.click(step) }
  expect text_of(tab, shown) == "3 | 13 Ember Lane | Settled"

  tab.click("Next")
  expect text_of(tab, shown) == "3 | 9 Beacon Hill | No clear match"
  saturday_noon = (5.5 * 48.0, 10.0)
  mouse_drag(tab, css("#week"), saturday_noon, saturday_noon)
  for step in ["Accept move to T3", "Reset hours"] { tab.click(step) }
  expect text_of(tab, shown) == "2 | 9 Beacon Hill | Settled"

  for (doubt, feeder) in [
    ("2 | 6 Cooper St | Match is too far", "T11"),
    ("1 | 11 Cooper St | Too few readings", "T2"),
  ] {
    tab.click("Next")
    expect text_of(tab, shown) == doubt
    for step in ["Send a crew", "Send it"] { tab.click(step) }
    expect text_of(tab, ".transformer.recorded, #standing") == "{feeder} | Confirmed by crew"
  }

  expect text_of(tab, "#open, #ending") == "0 | {finished}"
}

test "an audit is finished for just as long as no home is open" {
  set_time_limit(2m)
  tab = open_log()
  finish_town_1(tab)
  expect text_of(tab, "#open, #accepted, #ending, #visits") == "0 | 7 | {finished} | 1 visit left"
  expect tab.is_disabled("Next") and tab.is_focused(css("#address"))
  tab.click("Show answers")
  expect text_of(tab, "#score") == "You've corrected 9 of 9 mistakes in the records."
  tab.click("Back to the desk")

  // So few hours put every other home in doubt.
  tab.type("To", "200")
  expect text_of(tab, "#ending") == finished

  take_back(tab, "9 Alder Row")
  expect text_of(tab, "#open, #ending") == "1"
}

test "an audit can be finished on a phone, and a home that went there and back hasn't changed" {
  set_time_limit(2m)
  tab = open_log(moves: [Move { meter: 0, to: 1 }, Move { meter: 0, to: 0 }])
  tab.resize(360, 740)
  finish_town_1(tab)
  expect text_of(tab, "#accepted, #ending") == "9 | {finished}"
  expect not tab.overflows_horizontally(css("html"))
  for step in ["Take back 9 Beacon Hill", "Take it back"] { tab.tap(step) }
  expect text_of(tab, "#open, #ending") == "1"
}
