import test_tabs { css, open_tab }
import ../made_up/town { Town }
import ../rules/plan { meters }
import ../rules/records { Move }
import ../testing/opening { open_audit }
import ../testing/saves { bare_audit, save_heard }
import ../testing/screen { bar_heights, points, pole, text_of }
import ../testing/town_1 { t10, t9 }

with test_tabs

// The watts that a group drew in each half-hour, going by the readings that arrived.
fn group_load(readings: Town, group: [Int]) -> List<Int> {
  List.filled_by(336, slot => 2 * group.sum(meter => Int(readings.usage[meter][slot] else 0)))
}

fn is_whole(readings: Town, group: [Int], slot: Int) -> Bool {
  group.all(meter => readings.usage[meter][slot] is not none)
}

test "accepting a move redraws both loads, and keeps their sum in every half-hour" {
  (tab, readings) = (open_tab("/"), town.make_up(1))
  expect bar_heights(tab, "#load-9 .partial") == group_load(readings, t9)
  expect bar_heights(tab, "#load-10 .partial") == group_load(readings, t10)
  expect tab.count(css("path.earlier")) == 0

  tab.click("Accept move to T10")
  (lost, gained) = (bar_heights(tab, "#load-9 .partial"), bar_heights(tab, "#load-10 .partial"))
  expect gained == group_load(readings, t10 + [83])
  expect List.filled_by(336, slot => lost[slot] + gained[slot]) == group_load(readings, t9 + t10)
  expect text_of(tab, "figcaption .count") == "7 meters | 9 meters"
  before = group_load(readings, t10)
  earlier = points(tab, "#load-10 .earlier")
  expect earlier.size > 200 and earlier.all(((slot, value)) => value == F64(before[slot]))
}

test "a half-hour with a missing reading isn't drawn as measured" {
  (tab, readings) = (open_tab("/"), town.make_up(1))
  all = group_load(readings, t9)
  expected = List.filled_by(336, slot => if is_whole(readings, t9, slot) { all[slot] } else { 0 })
  expect expected != all and bar_heights(tab, "#load-9 .measured") == expected
  peak = all.max() else 0
  expect text_of(tab, "#load-9 .figures")
    .starts_with("Peak at least {peak / 1000}.{peak / 100 % 10} kW")
}

test "nor is one with several missing" {
  crowding = meters[..60].map(meter => Move { meter, to: 8 })
  (tab, readings) = (open_audit(moves: crowding), town.make_up(1))
  group = List.filled_by(60, meter => meter) + t9
  all = group_load(readings, group)
  expected =
    List.filled_by(336, slot => if is_whole(readings, group, slot) { all[slot] } else { 0 })
  lost = List.filled_by(336, slot => group.count(meter => readings.usage[meter][slot] is none))
  expect lost.has(0) and lost.has(2)
  expect bar_heights(tab, "#load-9 .measured") == expected
}

test "the first move reveals an overload, and Undo hides it again" {
  (tab, readings) = (open_tab("/"), town.make_up(1))
  expect text_of(tab, ".strain") == "No overload seen | No overload seen"
  tab.click("Accept move to T10")

  (rating, gained) = (readings.rated_watts[9], group_load(readings, t10 + [83]))
  over = F64(gained.count(load => load > rating)) / 2.0
  expect text_of(tab, ".strain") == "No overload seen | Overloaded ≥ {"{over}".replace(".0", "")} h"
  expect text_of(tab, "#load-10 .rated") == "Rated {rating / 1000} kW"
  expect bar_heights(tab, "#load-10 .excess") == gained.map(load => max(load, rating))
  expect text_of(tab, "#overloaded") == "T10" and text_of(tab, ".transformer.overloaded") == "T10"

  tab.click("Undo")
  expect text_of(tab, "#overloaded") == "None seen"
}

test "a load is stated outright only if no meter on it missed a reading" {
  readings = town.make_up(1)

  // T9 keeps just the chosen meter, and T10 gets all the others that never dropped out.
  others = meters.filter(meter => meter != 83)
  steady = others.filter(meter => readings.usage[meter].all(wh => wh is not none))
  moves = others.map(meter => Move { meter, to: if steady.has(meter) { 9 } else { 0 } })
  tab = open_audit(moves: moves)
  tab.click(pole("T10"))

  over = group_load(readings, steady.map(meter => Int(meter))).count(load => load > 30_000)
  expect text_of(tab, ".strain")
    == "Within its rating | Overloaded {"{F64(over) / 2.0}".replace(".0", "")} h"
  peak = group_load(readings, [83]).max() else 0
  expect text_of(tab, "#load-9 .figures") == "Peak {peak / 1000}.{peak / 100 % 10} kW"

  save_heard(tab, bare_audit(1, moves + [Move { meter: 65, to: 8 }]))
  expect text_of(tab, "#load-9 .strain") == "No overload seen"
  expect text_of(tab, "#load-9 .figures").starts_with("Peak at least ")
}

test "the axis and the rating line are where their labels say" {
  tab = open_tab("/")
  expect text_of(tab, "#load-10 .values span") == "60 kW | 30 | 0"
  expect tab.attribute(css("#load-10 svg"), "viewBox") == "0 -60000 336 60000"
  expect text_of(tab, "#load-10 .rated") == "Rated 30 kW"
  expect tab.attribute(css("#load-10 .rating"), "d") == "M0 -30000H336"
}

test "pointing at a half-hour reads out its load, or the least that it can be" {
  (tab, readings) = (open_tab("/"), town.make_up(1))
  loads = group_load(readings, t10)
  for is_measured in [true, false] {
    slot =
      List.filled_by(336, it => is_whole(readings, t10, it)).find(is_measured) else panic("none")
    tab.point_at(css("#load-10 svg"), F64(slot) + 0.5, -30_000.0)
    amount = "{loads[slot] / 1000}.{loads[slot] / 100 % 10} kW"
    expect text_of(tab, "#load-10 .figures")
      .ends_with(if is_measured { ": {amount}" } else { ": at least {amount}" })
  }
}
