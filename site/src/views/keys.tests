// What the shortcuts do, and when a key is left to a list or a dialog.
import test_tabs { css, open_tab, role, wait }
import ../testing/saves { bare_audit, save_unheard, saved_text }
import ../testing/screen { home, says_behind, text_of }

with test_tabs

test "the keys do what the help says, but not while someone is typing or reading it" {
  tab = open_tab("/")
  for key in ["n", "a", "a"] { tab.press(key) }
  expect text_of(tab, "#accepted, #address") == "1 | 9 Alder Row"
  tab.press("ctrl+z")
  tab.click("Dark")
  tab.press("r")
  tab.press("p")
  expect text_of(tab, "#accepted") == "0"
    and tab.is_disabled("Reset hours")
    and tab.is_visible("Stop")

  tab.press_in(css(`input[type="search"]`), "a")
  tab.click("How it works")
  expect tab.has_text(role(:dialog), "within 100 m that shares 48 readings or more")
  tab.press("a")
  tab.click("Got it")
  expect text_of(tab, "#accepted") == "0"
}

test "holding the keys for Undo takes back one move, and not the whole audit" {
  tab = open_tab("/")
  for key in ["a", "n", "a", "n", "a"] { tab.press(key) }
  for key in ["ctrl", "z"] { tab.key_down(key) }
  for _ in 0..3 { tab.key_repeat("z") }
  expect text_of(tab, "#accepted") == "2"
}

test "a shortcut acts once, however long its key is held" {
  set_time_limit(2m)
  tab = open_tab("/")
  for key in ["a", "n", "a", "n"] { tab.press(key) }
  tab.click("Dark")
  shown = "#accepted, #address, #hours, .replay"
  for command in commands {
    keys = command.keys.replace("mod", "ctrl").split('+').list()
    before = text_of(tab, shown)
    for key in keys { tab.key_down(key) }
    after = text_of(tab, shown)
    expect after != before
    tab.key_repeat(keys[keys.size - 1])
    expect text_of(tab, shown) == after
    for key in keys { tab.key_up(key) }
  }
}

test "a key with nothing to do saves nothing, and blames no other tab" {
  tab = open_tab("/")
  tab.click(home("6 Cooper St"))
  for key in ["a", "ctrl+z"] { tab.press(key) }
  expect saved_text(tab) is none and not says_behind(tab)
}

test "typing in an open list changes nothing, and the keys work again once it's closed" {
  set_time_limit(2m)
  (tab, list) = (open_tab("/"), each("Filter by Finding", "Columns"))
  for step in [role(:button, "Dark"), role(:button, list)] { tab.click(step) }
  for key in "clearnp".chars { tab.press("{key}") }
  expect text_of(tab, "#open, #accepted, #address, .replay") == "9 | 0 | Replay | 8 Garden Walk"
  expect tab.attribute("Dark", "aria-pressed") == "true"

  for key in ["escape", "a"] { tab.press(key) }
  expect text_of(tab, "#accepted, .transformer.recorded, #address") == "1 | T10 | 8 Garden Walk"
  tab.click(role(:button, list))
  tab.press("ctrl+z")
  expect text_of(tab, "#accepted") == "1"
}

const lists: List<Text> = ["Filter by Finding", "Columns"]

const dialogs: List<Text> = [
  "How it works",
  "Show answers",
  "New town",
  "Send a crew",
  "Take back 8 Garden Walk",
]

test "no shortcut acts while a list or a dialog is open, wherever Tab takes the focus" {
  set_time_limit(3m)
  tab = open_tab("/")
  expect tab.count(css("[popovertarget]")) == lists.size

  // From here, each of the shortcuts has something to change.
  for step in ["Accept move to T10", "Next", "Dark"] { tab.click(step) }
  shown = "#accepted, #address, #hours, .replay"
  before = text_of(tab, shown)
  for opener in lists + dialogs {
    if opener.starts_with("Take back") { tab.click(role(:tab, "Log")) }
    tab.click(role(:button, opener))
    for move in ["shift+tab", "tab", "tab", "tab", "tab"] {
      for command in commands { tab.press(command.keys.replace("mod", "ctrl")) }
      expect (opener, text_of(tab, shown)) == (opener, before)
      tab.press(move)
    }

    tab.press("escape")
  }

  tab.press("ctrl+z")
  expect text_of(tab, "#accepted") == "0"
}

test "a list keeps its own keys, and a tooltip or a toast doesn't stop the shortcuts" {
  tab = open_tab("/")
  tab.press_in(role(:button, "Filter by Finding"), "enter")
  for key in ["tab", "tab", "space", "escape"] { tab.press(key) }
  expect text_of(tab, "tbody td:first-child") == "6 Cooper St"

  save_unheard(tab, bare_audit(2, []))
  tab.press("a")

  // A scroll hides a tooltip, so the page has to be back at its top before the pointer gets there.
  tab.hover(css("h1"))
  wait(100ms)
  tab.hover("How it works")
  wait(500ms)
  expect tab.count(css(`.toast, [role="tooltip"]`)) == 2
  tab.press("a")
  expect text_of(tab, "#accepted") == "1"
}
