// Finding things on the page, reading them back, and the steps that several tests take.
import test_tabs { BrowserTab, css }
import ../rules/plan { MeterId, address, meters }

pub fn meter_at(wanted: Str) -> MeterId {
  meters.first_where(meter => address(meter) == wanted) else panic("no home at {wanted}")
}

pub fn home(wanted: Str) -> Text { css(`.home[data-meter="` + "{meter_at(wanted)}" + `"]`) }

pub fn pole(name: Str) -> Text { css(".transformer", text: name) }

pub fn dot(meter: Int) -> Text { css("#dot-{meter}") }

pub fn text_of(tab: BrowserTab, selector: Str) -> Text { tab.texts(css(selector)).join(" | ") }

// Each row of the log, without its buttons.
pub fn log_rows(tab: BrowserTab) -> List<Text> {
  tab.texts(css("tr:has(.why) td:nth-child(-n+4)")).chunks(4).map(cells => cells.join(" | "))
}

pub fn logged_homes(tab: BrowserTab) -> List<Text> { tab.texts(css("tr:has(.why) td:first-child")) }

pub fn accept_move(tab: BrowserTab, wanted: Str, to: Str) {
  tab.click(home(wanted))
  tab.click("Accept move to {to}")
}

pub fn send_crew(tab: BrowserTab, wanted: Str) {
  tab.click(home(wanted))
  tab.click("Send a crew")
  tab.click("Send it")
}

pub fn take_back(tab: BrowserTab, wanted: Str) {
  tab.click("Take back {wanted}")
  tab.click("Take it back")
}

pub fn mouse_drag(tab: BrowserTab, target: Str, from: (F64, F64), to: (F64, F64)) {
  tab.point_at(target, from.0, from.1)
  tab.pointer_down()
  tab.point_at(target, to.0, to.1)
  tab.pointer_up()
}

pub fn brushed_streets(tab: BrowserTab) -> List<Text> {
  tab.texts(css(`.sign[aria-pressed="true"]`))
}

// The figures of a move's last test, such as "0.92 vs 0.05": the rival's fit, and the record's.
pub fn both_fits(tab: BrowserTab) -> Text { tab.texts(css(".tests strong"))[2] }

pub fn chosen_dot_label(tab: BrowserTab) -> Text { tab.name_of(css(".dot.chosen")) }

pub fn says_behind(tab: BrowserTab) -> Bool {
  tab.is_visible("Another tab has changed this audit, so nothing was done. Look again.")
}

// The homes on the map that match a selector, by their meters' numbers.
pub fn homes_where(tab: BrowserTab, selector: Str) -> List<Int> {
  meters
    .filter(meter => tab.count(css(`.home[data-meter="` + "{meter}" + `"]` + selector)) > 0)
    .map(meter => Int(meter))
}

// Whether a fit on the page is the model's, to the last of its two places.
pub fn shows_fit(shown: Str, expected: F64) -> Bool {
  shown.replace("−", "-").to_float() is some(fit) and fit.is_near(expected, 0.01)
}

// The watts in each half-hour of a drawn load.
pub fn bar_heights(tab: BrowserTab, selector: Str) -> List<Int> {
  path = tab.attribute(css(selector), "d") else panic("{selector} isn't a path")
  steps = path.split('V').list()[1..=336]
  steps.map(step => -(step.replace("h1", "").to_int() else panic("{step} isn't a step")))
}

// The points of a drawn line, as a half-hour and a value.
pub fn points(tab: BrowserTab, selector: Str) -> List<(Int, F64)> {
  path = tab.attribute(css(selector), "d") else panic("{selector} isn't a path")
  numbers = path
    .replace("h0", "")
    .replace("M", " ")
    .replace("L", " ")
    .words()
    .list()
    .map(word => word.to_float() else panic("{word} isn't a number"))
  numbers.chunks(2).map(pair => (pair[0].floor().to_int_clamped(), -pair[1]))
}
