// What the page shows when a brush and the whole week disagree about a meter.
import test_tabs { BrowserTab, css, open_tab }
import ../made_up/town
import ../rules/plan { TransformerId, meters }
import ../rules/records { Move }
import ../testing/opening { open_audit }
import ../testing/saves { bare_audit, saved_text }
import ../testing/screen { both_fits, chosen_dot_label, home, homes_where, meter_at, text_of }

with test_tabs

const monday = 0
const saturday = 5

fn brush_foundry_st(tab: BrowserTab, day: Int) {
  tab.click("Foundry St")
  tab.type("From", "{48 * day}")
  tab.type("To", "{48 * day + 48}")
}

// The homes to which the table gives this finding.
fn listed_as(tab: BrowserTab, finding: Str) -> List<Text> {
  findings = tab.texts(css("tbody td:nth-child(5)"))
  var listed = List<Text>()
  for row, address in tab.texts(css("tbody td:nth-child(1)")) {
    if findings[row] == finding { listed.push(address) }
  }

  listed.sorted()
}

test "one day's chance resemblance doesn't move a home that fits its record all week" {
  tab = open_audit(town_number: 10)
  brush_foundry_st(tab, monday)
  tab.click(home("14 Foundry St"))
  expect text_of(tab, "#standing, #verdict")
    == "The week disagrees | It follows T12 here, but over the whole week it fits T8, at 0.88."
  expect text_of(tab, ".tests .name") == "T12 is nearby | Enough readings | T12 fits clearly better"
  expect text_of(tab, ".tests strong") == "64 m | 48 shared | 0.72 vs 0.49"
  expect text_of(tab, ".lane .readout") == "fit 0.49 | fit 0.72"
  expect chosen_dot_label(tab) == "14 Foundry St: fit 0.49"

  expect tab.is_disabled("No move to accept")
  tab.press("a")
  expect text_of(tab, "#suggested, #accepted") == "0 | 0"
  expect saved_text(tab) == bare_audit(10, [])
  expect tab.count(css(`.proposal, .stem, [data-standing="suggested"]`)) == 0
}

test "one day's good fit doesn't pass a record that the whole week would move" {
  tab = open_audit(town_number: 10)
  brush_foundry_st(tab, saturday)
  tab.click(home("13 Foundry St"))
  expect text_of(tab, "#standing, #verdict")
    == "The week disagrees | It follows T12 here, but the whole week suggests T8, and gives only 0.18 for T12."
  expect chosen_dot_label(tab) == "13 Foundry St: fit 0.72"
  expect tab.is_disabled("No move to accept")
  expect text_of(tab, "#suggested") == "1" and listed_as(tab, "Move suggested") == ["8 Foundry St"]
}

// Moves that make a group change places with T1's, which is across the town from Foundry St.
fn exchange_with_t1(id: TransformerId) -> List<Move> {
  recorded = town.make_up(10).wiring.recorded
  meters
    .filter(meter => recorded[meter] == id or recorded[meter] == 0)
    .map(meter => Move { meter, to: if recorded[meter] == id { 0 } else { id } })
}

test "the week disagrees with a brush's match that's too far, which is still the one compared" {
  tab = open_audit(town_number: 10, moves: exchange_with_t1(11))
  brush_foundry_st(tab, monday)
  tab.click(home("14 Foundry St"))
  expect text_of(tab, "#standing, #verdict")
    == "The week disagrees | It follows T1 here, but over the whole week it fits T8, at 0.88."
  expect text_of(tab, ".tests .passed .name") == "Enough readings | T1 fits clearly better"
}

test "a match that's too far over the whole week keeps a brush from passing the record" {
  tab = open_audit(town_number: 10, moves: exchange_with_t1(7))
  brush_foundry_st(tab, saturday)
  tab.click(home("13 Foundry St"))
  expect text_of(tab, "#standing, #verdict")
    == "The week disagrees | It follows T12 here, but the whole week matches T1, which is too far, and gives only 0.18 for T12."
}

test "the week goes by the records as they now stand" {
  tab = open_audit(town_number: 10)
  tab.click(home("13 Foundry St"))
  tab.click("Accept move to T8")
  brush_foundry_st(tab, saturday)
  expect text_of(tab, "#standing") == "Fits its record"
  expect chosen_dot_label(tab) == "13 Foundry St: fit 0.86"
  tab.click("Undo")
  expect text_of(tab, "#address, #standing") == "13 Foundry St | The week disagrees"
}

test "a bad move that was saved earlier loads, leads to no others, and can be put right" {
  tab = open_audit(town_number: 10, moves: [Move { meter: meter_at("14 Foundry St"), to: 11 }])
  brush_foundry_st(tab, monday)
  expect text_of(tab, "#suggested, #accepted") == "0 | 1"
  expect listed_as(tab, "The week disagrees") == ["10 Foundry St", "14 Foundry St", "16 Foundry St"]

  tab.press("r")
  tab.click(home("14 Foundry St"))
  expect tab.is_enabled("Accept move to T8")
  expect both_fits(tab) == "0.88 vs 0.33"
}

test "the map marks a disagreement as a doubt, and Next goes round to it" {
  tab = open_audit(town_number: 10)
  brush_foundry_st(tab, monday)
  expect homes_where(tab, `[data-standing="week_disagrees"]`) == [meter_at("14 Foundry St")]
  expect text_of(tab, `.home[data-standing="week_disagrees"] .flag`) == "?"
  tab.click(home("12 Foundry St"))
  tab.click("Next")
  expect text_of(tab, "#address") == "14 Foundry St"
}

test "where the week is unclear, the brush's finding stands" {
  tab = open_tab("/")
  tab.click("Dark")
  tab.click(home("13 Ember Lane"))
  expect tab.is_enabled("Accept move to T6")
  expect both_fits(tab) == "0.96 vs −0.11"

  tab.click("All day")
  tab.type("From", "192")
  tab.click(home("9 Beacon Hill"))
  expect tab.is_enabled("Accept move to T3")
  expect both_fits(tab) == "0.90 vs −0.21"

  tab.type("From", "0")
  tab.type("To", "144")
  expect text_of(tab, "#standing") == "Fits its record"
  expect chosen_dot_label(tab) == "9 Beacon Hill: fit 0.92"
}
