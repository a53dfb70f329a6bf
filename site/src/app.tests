import test_tabs { TabStorageArea, css, open_tab, role }
import ./made_up/town
import ./testing/screen { home, text_of }

with test_tabs

test "the page opens with five suggestions, no overload, and the sum of every reading" {
  tab = open_tab("/")
  expect text_of(tab, "#suggested, #accepted, #overloaded") == "5 | 0 | None seen"
  expect text_of(tab, "#total") == "at least 20,962.049 kWh"
  expect town.make_up(1).usage.sum(week => week.sum(wh => Int(wh else 0))) == 20_962_049
}

test "the keys do what the help says, but not while someone is typing or reading it" {
  tab = open_tab("/")
  for key in ["n", "a", "a"] { tab.press(key) }
  expect text_of(tab, "#accepted, #address") == "1 | 9 Alder Row"
  tab.press("ctrl+z")
  tab.click("Dark")
  tab.press("r")
  tab.press("p")
  expect text_of(tab, "#accepted") == "0"
    and tab.is_disabled("Reset hours")
    and tab.is_visible("Stop")

  tab.press_in(css(`input[type="search"]`), "a")
  tab.click("How it works")
  expect tab.has_text(role(:dialog), "within 100 m that shares 48 readings or more")
  tab.press("a")
  tab.click("Got it")
  expect text_of(tab, "#accepted") == "0"
}

test "accepting by keyboard leaves the focus on Next" {
  tab = open_tab("/")
  tab.press_in("Accept move to T10", "enter")
  expect tab.is_focused("Next")
}

test "the page fits a phone, and a tap picks a home" {
  tab = open_tab("/")
  tab.resize(360, 740)
  tab.click("Accept move to T10")
  expect not tab.overflows_horizontally(css("html"))
  tab.tap(home("9 Alder Row"))
  expect text_of(tab, "#address") == "9 Alder Row"
}

test "random use never breaks the page, or saves where a crash could lose it" {
  set_time_limit(2m)
  tab = open_tab("/")
  for step in ["Accept move to T10", "Undo", "New town"] { tab.click(step) }
  tab.run_random_steps(60)
  for area in [TabStorageArea.local, :device, :session, :tab] {
    expect tab.stored_keys(area).is_empty()
  }

  expect text_of(tab, "#total").ends_with(" kWh")
}

test "holding the keys for Undo takes back one move, and not the whole audit" {
  tab = open_tab("/")
  for key in ["a", "n", "a", "n", "a"] { tab.press(key) }
  for key in ["ctrl", "z"] { tab.key_down(key) }
  for _ in 0..3 { tab.key_repeat("z") }
  expect text_of(tab, "#accepted") == "2"
}

test "a shortcut acts once, however long its key is held" {
  set_time_limit(2m)
  tab = open_tab("/")
  for key in ["a", "n", "a", "n"] { tab.press(key) }
  tab.click("Dark")
  shown = "#accepted, #address, #hours, .replay"
  for command in help.commands {
    keys = command.keys.replace("mod", "ctrl").split('+').list()
    before = text_of(tab, shown)
    for key in keys { tab.key_down(key) }
    after = text_of(tab, shown)
    expect after != before
    tab.key_repeat(keys[keys.size - 1])
    expect text_of(tab, shown) == after
    for key in keys { tab.key_up(key) }
  }
}
