import test_tabs { TabStorageArea, css, open_tab }
import ./made_up/town
import ./testing/screen { home, text_of }

with test_tabs

test "the page opens with five suggestions, no overload, and the sum of every reading" {
  tab = open_tab("/")
  expect text_of(tab, "#suggested, #accepted, #overloaded") == "5 | 0 | None seen"
  expect text_of(tab, "#total") == "at least 20,962.049 kWh"
  expect town.make_up(1).usage.sum(week => week.sum(wh => Int(wh else 0))) == 20_962_049
}

test "accepting by keyboard leaves the focus on Next" {
  tab = open_tab("/")
  tab.press_in("Accept move to T10", "enter")
  expect tab.is_focused("Next")
}

test "the page fits a phone, and a tap picks a home" {
  tab = open_tab("/")
  tab.resize(360, 740)
  tab.click("Accept move to T10")
  expect not tab.overflows_horizontally(css("html"))
  tab.tap(home("9 Alder Row"))
  expect text_of(tab, "#address") == "9 Alder Row"
}

test "random use never breaks the page, or saves where a crash could lose it" {
  set_time_limit(2m)
  tab = open_tab("/")
  for step in ["Accept move to T10", "Undo", "New town"] { tab.click(step) }
  tab.run_random_steps(60)
  for area in [TabStorageArea.local, :device, :session, :tab] {
    expect tab.stored_keys(area).is_empty()
  }

  expect text_of(tab, "#total").ends_with(" kWh")
}
