// When the shortcuts act, and when a key is left to a list or a dialog.
import test_tabs { css, open_tab, role, wait }
import ../testing/saves { bare_audit, save_unheard }
import ../testing/screen { text_of }

with test_tabs

test "typing in an open list changes nothing, and the keys work again once it's closed" {
  set_time_limit(2m)
  (tab, list) = (open_tab("/"), each("Filter by Finding", "Columns"))
  for step in [role(:button, "Dark"), role(:button, list)] { tab.click(step) }
  for key in "clearnp".chars { tab.press("{key}") }
  expect text_of(tab, "#open, #accepted, #address, .replay") == "9 | 0 | Replay | 8 Garden Walk"
  expect tab.attribute("Dark", "aria-pressed") == "true"

  for key in ["escape", "a"] { tab.press(key) }
  expect text_of(tab, "#accepted, .transformer.recorded, #address") == "1 | T10 | 8 Garden Walk"
  tab.click(role(:button, list))
  tab.press("ctrl+z")
  expect text_of(tab, "#accepted") == "1"
}

const lists: List<Text> = ["Filter by Finding", "Columns"]

const dialogs: List<Text> = [
  "How it works",
  "Show answers",
  "New town",
  "Send a crew",
  "Take back 8 Garden Walk",
]

test "no shortcut acts while a list or a dialog is open, wherever Tab takes the focus" {
  set_time_limit(3m)
  tab = open_tab("/")
  expect tab.count(css("[popovertarget]")) == lists.size

  // From here, each of the shortcuts has something to change.
  for step in ["Accept move to T10", "Next", "Dark"] { tab.click(step) }
  shown = "#accepted, #address, #hours, .replay"
  before = text_of(tab, shown)
  for opener in lists + dialogs {
    if opener.starts_with("Take back") { tab.click(role(:tab, "Log")) }
    tab.click(role(:button, opener))
    for move in ["shift+tab", "tab", "tab", "tab", "tab"] {
      for command in commands { tab.press(command.keys.replace("mod", "ctrl")) }
      expect (opener, text_of(tab, shown)) == (opener, before)
      tab.press(move)
    }

    tab.press("escape")
  }

  tab.press("ctrl+z")
  expect text_of(tab, "#accepted") == "0"
}

test "a list keeps its own keys, and a tooltip or a toast doesn't stop the shortcuts" {
  tab = open_tab("/")
  tab.press_in(role(:button, "Filter by Finding"), "enter")
  for key in ["tab", "tab", "space", "escape"] { tab.press(key) }
  expect text_of(tab, "tbody td:first-child") == "6 Cooper St"

  save_unheard(tab, bare_audit(2, []))
  tab.press("a")
  tab.hover("How it works")
  wait(500ms)
  expect tab.count(css(`.toast, [role="tooltip"]`)) == 2
  tab.press("a")
  expect text_of(tab, "#accepted") == "1"
}
