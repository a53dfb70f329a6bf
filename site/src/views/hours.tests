import test_tabs { css, open_tab, role, wait }
import ../made_up/town
import ../testing/model
import ../testing/screen { home, mouse_drag, points, shows_fit, text_of }
import ../testing/town_1 { t9 }

with test_tabs

const strip = css("#week")

test "dragging backward over the week recalculates the fits for just those hours" {
  tab = open_tab("/")
  mouse_drag(tab, strip, (143.5, 10.0), (60.5, 10.0))
  tab.point_at(strip, 300.5, 10.0)
  expect text_of(tab, "#hours") == "Tue 06:00 to Thu 00:00 · 84 readings"
  expect (tab.value("From"), tab.value("To")) == ("60", "144")

  slots = List.filled_by(84, i => 60 + i)
  expect points(tab, ".lane.recorded .trace.meter").map(point => point.0) == slots
  expected = model.fit(model.wiggles(town.make_up(1)), 83, t9, slots)
  expect shows_fit(text_of(tab, ".lane.recorded .readout")[4..], expected)
}

test "a click picks a day, and a touch that's interrupted puts the brush back" {
  tab = open_tab("/")
  tab.click(strip)
  expect text_of(tab, "#hours") == "Thu 00:00 to Fri 00:00 · 48 readings"
  tab.finger_down(strip, 10.5, 10.0)
  tab.finger_move(strip, 100.5, 10.0)
  expect text_of(tab, "#hours").starts_with("Mon 05:00 to Wed 02:30")
  tab.cancel_touch()
  expect text_of(tab, "#hours") == "Thu 00:00 to Fri 00:00 · 48 readings"
}

test "the hours after dark uncover the solar roof's transformer" {
  tab = open_tab("/")
  tab.click(home("13 Ember Lane"))
  expect text_of(tab, "#standing") == "No clear match"
  tab.click("Dark")
  expect text_of(tab, "#hours") == "Mon 00:00 to Sun 24:00 · 168 readings"
  expect tab.is_enabled("Accept move to T6")
  tab.click("Reset hours")
  expect tab.is_disabled("No move to accept") and tab.is_disabled("Reset hours")
}

test "the end of the week uncovers the home that was rewired" {
  tab = open_tab("/")
  tab.click(home("9 Beacon Hill"))
  expect text_of(tab, "#standing") == "No clear match"
  tab.type("From", "192")
  expect tab.is_enabled("Accept move to T3")
}

test "too few hours suggest nothing, and can't hide an overload" {
  tab = open_tab("/")
  tab.click("Accept move to T10")
  tab.type("To", "47")
  expect text_of(tab, "#hours") == "Mon 00:00 to Mon 23:30 · 47 readings, too few"
  expect text_of(tab, "#suggested, #overloaded") == "0 | T10"

  tab.type("To", "0")
  tab.click("Daylight")
  expect text_of(tab, "#hours") == "Mon 00:00 to Mon 00:30 · 0 readings, too few"
  expect text_of(tab, "#standing") == "Too few readings"
}

test "the strip draws the town's swing" {
  (drawn, swing) = (points(open_tab("/"), ".swing"), model.swing(town.make_up(1)))
  expect drawn.size == 336
  expect drawn.all(((slot, value)) => value.is_near(100.0 * swing[slot], 1.0))
}

test "a keyboard can find out which hours each time of day covers" {
  tab = open_tab("/")
  tab.focus("Dark")
  for hours in ["06–18", "00–24"] {
    tab.press("shift+tab")
    wait(1s)
    expect tab.texts(role(:tooltip)) == [hours]
  }

  // The browser shows a title only to a mouse.
  expect tab.count(css("[title]")) == 0
}

test "the thumbs don't close on a half-hour that's still brushed" {
  tab = open_tab("/")
  tab.type("From", "10")
  tab.type("To", "11")
  tab.press_in("To", "left")
  expect text_of(tab, "#hours").starts_with("Mon 05:00 to Mon 05:30")
  expect (tab.value("From"), tab.value("To")) == ("10", "11")
}

test "after any keys, at either end of the week, the thumbs are at the ends of the brush" {
  set_time_limit(2m)
  (tab, start) = (open_tab("/"), each(0, 100, 334))
  tab.type("From", "{start}")
  tab.type("To", "{start + 2}")
  for thumb in ["To", "From"] {
    for key in ["left", "left", "home", "right", "right", "right", "end", "end"] {
      tab.press_in(thumb, key)
      [some(from), some(to)] =
        ["From", "To"].map(name => tab.value(name).to_int()) else panic("there are two thumbs")
      expect text_of(tab, "#hours").starts_with("{time_label(from)} to {time_label(to)}")
    }
  }
}
