import test_tabs { BrowserTab, css, open_tab }
import ../screen { home, homes_where, pole, text_of }

with test_tabs

fn lit_homes(tab: BrowserTab) -> List<Int> {
  bright = meters.filter(meter => {
    opacity = tab.attribute(css(`.home[data-meter="` + "{meter}" + `"] .light`), "opacity") else ""
    (opacity.replace("%", "").to_int() else panic("no opacity")) > 40
  })

  bright.map(meter => Int(meter))
}

test "the map flags the suggested moves and the doubtful meters" {
  tab = open_tab("/")
  expect homes_where(tab, `[data-standing="suggested"]`) == [4, 44, 56, 67, 83]
  expect tab.texts(css(".home .flag")) == ["!", "?", "?", "!", "!", "!", "?", "!"]
  expect homes_where(tab, ".unknown") == [37]
  expect tab.count(css(".proposal")) == 5
}

test "a home lights up the ones that share its real transformer" {
  tab = open_tab("/")
  expect lit_homes(tab) == [67, 68, 69, 71, 83, 84, 85, 86, 87]
  expect text_of(tab, ".transformer.recorded") == "T9"
    and text_of(tab, ".transformer.rival") == "T10"

  tab.click(home("9 Dynamo Way"))
  expect lit_homes(tab) == [40, 41, 42, 43, 44, 57, 58, 59]
  expect text_of(tab, ".transformer.recorded") == "T8"
    and text_of(tab, ".transformer.rival") == "T7"
}

test "any transformer but a home's own can be picked to compare with" {
  tab = open_tab("/")
  tab.click(pole("T5"))
  tab.click(pole("T9"))
  expect text_of(tab, ".transformer.rival") == "T5"
}
