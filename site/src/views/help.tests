// When the shortcuts act, and when a key is left to a list or a dialog.
import test_tabs { open_tab, role }
import ../screen { text_of }

with test_tabs

test "typing in an open list changes nothing, and the keys work again once it's closed" {
  set_time_limit(2m)
  (tab, list) = (open_tab("/"), each("Filter by Finding", "Columns"))
  for step in [role(:button, "Dark"), role(:button, list)] { tab.click(step) }
  for key in "clearnp".chars { tab.press("{key}") }
  expect text_of(tab, "#open, #accepted, #address, .replay") == "9 | 0 | Replay | 8 Garden Walk"
  expect tab.attribute("Dark", "aria-pressed") == "true"

  for key in ["escape", "a"] { tab.press(key) }
  expect text_of(tab, "#accepted, .transformer.recorded, #address") == "1 | T10 | 8 Garden Walk"
  tab.click(role(:button, list))
  tab.press("ctrl+z")
  expect text_of(tab, "#accepted") == "1"
}
