import test_tabs { open_tab }
import ./made_up/town
import ./screen { text_of }

with test_tabs

test "the page opens with five suggestions, no overload, and the sum of every reading" {
  tab = open_tab("/")
  expect text_of(tab, "#suggested, #accepted, #overloaded") == "5 | 0 | None seen"
  expect text_of(tab, "#total") == "20,962.049 kWh"
  expect town.make_up(1).usage.sum(week => week.sum(wh => Int(wh else 0))) == 20_962_049
}
