import test_tabs { BrowserTab, css, open_tab }
import ../made_up/town
import ../testing/model
import ../testing/opening { open_desktop }
import ../testing/screen { home, pole, shows_fit, text_of }
import ../testing/town_1 { accept_five_moves, t10, t9 }

with test_tabs

fn passed(tab: BrowserTab) -> List<Text> { tab.texts(css(".tests .passed .name")) }

test "a suggestion shows the figures that it rests on" {
  tab = open_tab("/")
  expect text_of(tab, "#address, #standing") == "8 Garden Walk | Move suggested"
  expect passed(tab) == ["T10 is nearby", "Enough readings", "T10 fits clearly better"]

  readings = town.make_up(1)
  [distance, shared, fits] = tab.texts(css(".tests strong")) else panic("there are three tests")
  expect distance == "68 m"  // It's 65 m along the lane, and 18 m across.
  expect shared == "{readings.volts[83].count(volts => volts is not none)} shared"
  (lines, week) = (model.wiggles(readings), List.filled_by(336, slot => slot))
  [rival_fit, _, recorded_fit] = fits.words().list() else panic("there are two fits")
  expect shows_fit(rival_fit, model.fit(lines, 83, t10, week))
  expect shows_fit(recorded_fit, model.fit(lines, 83, t9, week))
}

test "a distant match and a weak radio each say which test they fail" {
  tab = open_tab("/")
  tab.click(home("6 Cooper St"))
  expect text_of(tab, "#verdict").starts_with("It follows T11, but no line runs that far.")
  expect passed(tab) == ["Enough readings", "T11 fits clearly better"]
  expect tab.is_disabled("No move to accept")

  tab.click(home("11 Cooper St"))
  expect text_of(tab, "#verdict")
    == "It shares 35 readings with T6's other homes here, and a fit needs 48."
  expect passed(tab) == ["T2 is nearby"]
  expect tab.is_disabled("No move to accept")
}

test "accepting moves the meter once, however often it's clicked, and keeps the total" {
  tab = open_tab("/")
  total = text_of(tab, "#total")
  tab.double_click(css("#accept"))
  expect text_of(tab, "#suggested, #accepted, #total") == "4 | 1 | {total}"
  expect text_of(tab, "#verdict")
    == "Moved from T9. It follows the other homes on T10. T10 is now overloaded."
  expect tab.attribute(css(`[data-wire="83"]`), "d") == "M100 232Q100 214 165 214"
}

test "comparing with another transformer doesn't change where a move goes" {
  tab = open_tab("/")
  tab.click(pole("T4"))
  expect passed(tab) == ["Enough readings"]
  tab.click("Accept move to T10")
  expect text_of(tab, ".transformer.recorded") == "T10"
  expect text_of(tab, ".transformer.rival") == "T9"
}

test "Next goes round the suggestions, and then the doubts" {
  set_time_limit(2m)
  tab = open_desktop()
  accept_five_moves(tab)
  for doubt in [
    "13 Ember Lane | No clear match",
    "9 Beacon Hill | No clear match",
    "6 Cooper St | Match is too far",
    "11 Cooper St | Too few readings",
  ] {
    expect text_of(tab, "#address, #standing") == doubt
    tab.click("Next")
  }

  expect text_of(tab, "#address") == "13 Ember Lane"
}

test "a home with no better match has the best fit nearby for its rival, or else the nearest" {
  tab = open_desktop()
  tab.click(home("7 Cooper St"))
  expect text_of(tab, ".transformer.rival, #standing") == "T1 | Fits its record"
  expect text_of(tab, ".tests strong") == "74 m | 336 shared | −0.12 vs 0.92"

  for step in ["Harbor Road", home("7 Cooper St")] { tab.click(step) }
  expect text_of(tab, ".transformer.rival, #standing") == "T6 | Not brushed"
  expect text_of(tab, ".tests :is(.name, strong)") == "T6 is nearby | 68 m"
}
