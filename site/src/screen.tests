// Helpers for the page tests, which all begin in town 1. These are its planted mistakes:
//
//   8 Garden Walk, 7 Ember Lane   car chargers    recorded on T9, fed by T10
//   9 Alder Row                   plain           recorded on T2, fed by T1
//   9 Dynamo Way                  plain           recorded on T8, fed by T7
//   2 Foundry St                  plain           recorded on T7, fed by T11
//   13 Ember Lane                 solar roof      recorded on T10, fed by T6
//   9 Beacon Hill                 rewired         recorded on T4, fed by T3 from Thursday noon
//   11 Cooper St                  weak radio      recorded on T6, fed by T2
//   6 Cooper St                   wrong address   recorded on T1, fed by T11
import json
import test_tabs { BrowserTab, css, open_tab, role }
import ./rules/plan { MeterId, address, meters }
import ./rules/records { Move }
import ./rules/work { Work }

// The meters that are recorded on T9 and T10 before any move.
pub const t9: List<Int> = [64, 65, 66, 67, 80, 81, 82, 83]
pub const t10: List<Int> = [68, 69, 70, 71, 84, 85, 86, 87]

pub fn meter_at(wanted: Str) -> MeterId {
  meters.first_where(meter => address(meter) == wanted) else panic("no home at {wanted}")
}

pub fn home(wanted: Str) -> Text { css(`.home[data-meter="` + "{meter_at(wanted)}" + `"]`) }

pub fn pole(name: Str) -> Text { css(".transformer", text: name) }

pub fn dot(meter: Int) -> Text { css(`[data-dot="` + "{meter}" + `"]`) }

pub fn text_of(tab: BrowserTab, selector: Str) -> Text { tab.texts(css(selector)).join(" | ") }

// What the page kept in the browser for a town with these moves, before it had a log.
pub fn work(town_number: Int, moves: [Move]) -> Text {
  list = moves.map(move => json.encode(move)).join(",")
  `{"town_number":` + "{town_number}" + `,"moves":[` + list + `]}`
}

// The town and the moves that are saved now, in that same form.
pub fn saved_work(tab: BrowserTab) -> Text {
  saved = json.try_decode<Work>(tab.stored(:unsent, "work") else "") else panic("no audit is saved")
  work(saved.town_number, saved.log.map(row => row.move()))
}

// Opens a town whose moves were saved before there was a log, and turns to the log.
pub fn open_log(town_number: Int = 1, moves: [Move] = []) -> BrowserTab {
  tab = open_tab("/")
  tab.store(:unsent, "work", work(town_number, moves))
  tab.click(role(:tab, "Log"))
  tab
}

// The same in a window of 1400 by 1000, with nothing sliding.
pub fn open_desktop(town_number: Int = 1) -> BrowserTab {
  tab = open_log(town_number: town_number)
  tab.set_reduced_motion(true)
  tab.resize(1400, 1000)
  tab
}

// Each row of the log, without its buttons.
pub fn log_rows(tab: BrowserTab) -> List<Text> {
  tab.texts(css("tr:has(.why) td:nth-child(-n+4)")).chunks(4).map(cells => cells.join(" | "))
}

pub fn accept_move(tab: BrowserTab, wanted: Str, to: Str) {
  tab.click(home(wanted))
  tab.click("Accept move to {to}")
}

pub fn send_crew(tab: BrowserTab, wanted: Str) {
  tab.click(home(wanted))
  tab.click("Send a crew")
  tab.click("Send it")
}

pub fn take_back(tab: BrowserTab, wanted: Str) {
  tab.click("Take back {wanted}")
  tab.click("Take it back")
}

pub fn brushed_streets(tab: BrowserTab) -> List<Text> {
  tab.texts(css(`.sign[aria-pressed="true"]`))
}

// The homes on the map that match a selector, by their meters' numbers.
pub fn homes_where(tab: BrowserTab, selector: Str) -> List<Int> {
  meters
    .filter(meter => tab.count(css(`.home[data-meter="` + "{meter}" + `"]` + selector)) > 0)
    .map(meter => Int(meter))
}

// Whether a fit on the page is the model's, to the last of its two places.
pub fn shows_fit(shown: Str, expected: F64) -> Bool {
  shown.replace("−", "-").to_float() is some(fit) and fit.is_near(expected, 0.01)
}

// The watts in each half-hour of a drawn load.
pub fn bar_heights(tab: BrowserTab, selector: Str) -> List<Int> {
  path = tab.attribute(css(selector), "d") else panic("{selector} isn't a path")
  steps = path.split('V').list()[1..=336]
  steps.map(step => -(step.replace("h1", "").to_int() else panic("{step} isn't a step")))
}

// The points of a drawn line, as a half-hour and a value.
pub fn points(tab: BrowserTab, selector: Str) -> List<(Int, F64)> {
  path = tab.attribute(css(selector), "d") else panic("{selector} isn't a path")
  numbers = path
    .replace("h0", "")
    .replace("M", " ")
    .replace("L", " ")
    .words()
    .list()
    .map(word => word.to_float() else panic("{word} isn't a number"))
  numbers.chunks(2).map(pair => (pair[0].floor().to_int_clamped(), -pair[1]))
}
