import test_tabs { BrowserTab, css, open_tab, wait }
import ../made_up/town
import ../rules/records { Move }
import ../testing/model
import ../testing/opening { open_audit }
import ../testing/saves { bare_audit, saved_moves }
import ../testing/screen { both_fits, brushed_streets, home, homes_where, pole, shows_fit, text_of }

with test_tabs

fn light(tab: BrowserTab, meter: Int) -> Int {
  opacity = tab.attribute(css(`.home[data-meter="` + "{meter}" + `"] .lamp`), "opacity") else ""
  opacity.replace("%", "").to_int() else panic("no opacity")
}

fn lit_homes(tab: BrowserTab) -> List<Int> {
  List.filled_by(96, meter => meter).filter(meter => light(tab, meter) > 40)
}

test "the map flags the suggested moves and the doubtful meters" {
  tab = open_tab("/")
  expect homes_where(tab, `[data-standing="suggested"]`) == [4, 44, 56, 67, 83]
  expect tab.texts(css(".home .flag")) == ["!", "?", "?", "!", "!", "!", "?", "!"]
  expect homes_where(tab, ".unknown") == [37]
  expect tab.count(css(".proposal")) == 5
}

test "a home lights up the ones that share its real transformer" {
  tab = open_tab("/")
  expect lit_homes(tab) == [67, 68, 69, 71, 83, 84, 85, 86, 87]
  expect text_of(tab, ".transformer.recorded") == "T9"
    and text_of(tab, ".transformer.rival") == "T10"

  tab.click(home("9 Dynamo Way"))
  expect lit_homes(tab) == [40, 41, 42, 43, 44, 57, 58, 59]
  expect text_of(tab, ".transformer.recorded") == "T8"
    and text_of(tab, ".transformer.rival") == "T7"
}

test "the key says that a dashed home shares too few readings with the chosen one" {
  // This home's radio is weak, so it shares too few with every other.
  tab = open_tab("/")
  tab.click(home("11 Cooper St"))
  expect tab.count(css(".home.unknown")) == 96
  expect text_of(tab, "li:has(.key.dashed)") == "Too few readings shared with the chosen home"
}

test "the lights go by the brushed hours" {
  // By day, this home's solar roof drowns what it shares with the others.
  tab = open_tab("/")
  tab.click(home("13 Ember Lane"))
  expect lit_homes(tab) == [70]
  tab.click("Dark")
  actual = town.make_up(1).wiring.actual
  lit = lit_homes(tab)
  expect lit.size > 5 and lit.all(meter => actual[meter] == actual[70])
}

test "any transformer but a home's own can be picked to compare with" {
  tab = open_tab("/")
  tab.click(pole("T5"))
  tab.click(pole("T9"))
  expect text_of(tab, ".transformer.rival") == "T5"
}

test "brushing a street recalculates the fits from that street's homes alone" {
  tab = open_tab("/")
  tab.click("Ember Lane")
  expect brushed_streets(tab) == ["Ember Lane"]
    and tab.count(css(`.home[data-standing="left_out"]`)) == 80
  expect text_of(tab, "#suggested, #address") == "1 | 7 Ember Lane"

  (lines, week) = (model.wiggles(town.make_up(1)), List.filled_by(336, slot => slot))
  [rival_fit, _, recorded_fit] = both_fits(tab).words().list() else panic("two fits")
  expect shows_fit(rival_fit, model.fit(lines, 67, [68, 69, 70, 71], week))
  expect shows_fit(recorded_fit, model.fit(lines, 67, [64, 65, 66], week))
  expect text_of(tab, ".lane .readout") == "fit {recorded_fit} | fit {rival_fit}"
  expect text_of(tab, "figcaption .count") == "8 meters | 8 meters"
}

test "a home off the brushed streets can't be moved, and taking away the last street brings all back" {
  tab = open_tab("/")
  tab.click("Ember Lane")
  tab.click("Cooper St")
  tab.click(home("9 Dynamo Way"))
  expect text_of(tab, "#standing") == "Not brushed" and tab.is_disabled("No move to accept")
  tab.click("Ember Lane")
  expect brushed_streets(tab) == ["Cooper St"]
  tab.click("Cooper St")
  expect text_of(tab, "#suggested") == "5" and tab.is_disabled("Reset streets")
}

test "a drag that starts on a home brushes streets, and doesn't pick that home" {
  tab = open_tab("/")
  tab.point_at(css("#map"), 22.0, 232.0)
  tab.pointer_down()
  tab.point_at(css("#map"), 300.0, 190.0)
  expect tab.count(css(".box")) == 1
  tab.pointer_up()
  expect brushed_streets(tab) == ["Ember Lane", "Foundry St", "Garden Walk", "Harbor Road"]
  expect text_of(tab, "#address") == "8 Garden Walk" and tab.count(css(".box")) == 0

  tab.click(home("2 Foundry St"))
  expect text_of(tab, "#address") == "2 Foundry St" and brushed_streets(tab).size == 4
  tab.click("Reset streets")
  expect brushed_streets(tab).is_empty()
}

test "a touch that turns into a scroll neither brushes nor picks" {
  tab = open_tab("/")
  tab.finger_down(css("#map"), 22.0, 36.0)
  tab.finger_move(css("#map"), 60.0, 36.0)
  expect brushed_streets(tab) == ["Alder Row"]
  tab.cancel_touch()
  expect brushed_streets(tab).is_empty() and text_of(tab, "#address") == "8 Garden Walk"
}

test "a replay lights each home by its wiggle, and goes round the brushed hours" {
  tab = open_tab("/")
  tab.type("From", "100")
  tab.type("To", "103")
  tab.click("Replay")
  wait(400ms)
  expect text_of(tab, "#lights") == "Wiggle at Wed 02:30"
  unknown = homes_where(tab, ".unknown")
  for meter, line in model.wiggles(town.make_up(1)) {
    expected = line[101].map(volts => (50.0 + volts * 100.0 / 3.0).clamp(0.0, 100.0))
    expect unknown.has(meter) == (expected is none)
    if expected is some(percent) { expect F64(light(tab, meter)).is_near(percent, 2.0) }
  }

  wait(700ms)
  expect text_of(tab, "#lights") == "Wiggle at Wed 02:00"
  tab.click("Daylight")  // That leaves no hours to replay.
  wait(1s)
  tab.click("Stop")
  expect text_of(tab, "#lights") == "Wiggles like this home"
}

test "a dashed line runs from a suggested home to the pole that it would move to" {
  tab = open_tab("/")
  tab.click("Foundry St")

  // 2 Foundry St is at (262, 152), and T11 is at (301, 214).
  expect tab.attribute(css(".proposal"), "d") == "M262 152Q262 214 301 214"
}

fn map_place(tab: BrowserTab, selector: Str) -> (F64, F64) {
  transform = tab.attribute(css(selector), "transform") else ""
  numbers = transform.replace("translate(", "").replace(")", "").words().list()
  [some(x), some(y)] = numbers.map(word => word.to_float()) else panic("{selector} has no place")
  (x, y)
}

test "the distance that the rule goes by is the one on the map" {
  tab = open_tab("/")
  poles = transformers.map(id => map_place(tab, `.transformer[data-transformer="` + "{id}" + `"]`))
  for meter in meters {
    (x, y) = map_place(tab, `.home[data-meter="` + "{meter}" + `"]`)
    for id in transformers {
      drawn = (x - poles[id].0).hypot(y - poles[id].1)
      expect F64(plan.squared_distance(meter, id)).sqrt().is_near(drawn, 0.001)
    }
  }
}

test "Accept goes by the brushed streets, as the suggestion does" {
  // With half of the town wrongly on T10, only Ember Lane's own homes still stand for it.
  crowding = meters[..48].map(meter => Move { meter, to: 9 })
  tab = open_audit(moves: crowding)
  tab.click(home("7 Ember Lane"))
  expect tab.is_disabled("No move to accept")
  tab.click("Ember Lane")
  tab.click("Accept move to T10")
  expect saved_moves(tab) == bare_audit(1, crowding + [Move { meter: 67, to: 9 }])
}

test "brushing other streets can't hide an overload" {
  tab = open_tab("/")
  tab.click("Accept move to T10")
  tab.click("Beacon Hill")
  expect text_of(tab, "#overloaded, .transformer.overloaded") == "T10 | T10"
}
