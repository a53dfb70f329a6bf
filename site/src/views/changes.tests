// The questions that come before a change, and just what a yes to one covers.
import test_tabs { open_tab, role }
import ../testing/opening { open_desktop, open_log }
import ../testing/saves { bare_audit, save_heard, save_unheard, saved_moves, saved_text }
import ../testing/screen { home, log_rows, logged_homes, says_behind, text_of }
import ../testing/town_1 { accept_five_moves, alder_row_move, five_homes, garden_walk_move }

with test_tabs

test "a new town asks before it throws moves away, and starts unbrushed" {
  tab = open_tab("/")
  tab.click("Accept move to T10")
  tab.click("Dark")
  tab.click("Alder Row")
  tab.click("New town")
  tab.click(role(:button, "Cancel"))
  expect text_of(tab, "#accepted") == "1"

  tab.click("New town")
  tab.click("Open it")
  expect text_of(tab, "#suggested, #accepted, #address") == "5 | 0 | 16 Cooper St"
  expect tab.is_disabled("Reset hours")
    and tab.is_disabled("Reset streets")
    and tab.is_disabled("Undo")
  total = text_of(tab, "#total")
  tab.reload()
  expect total != "at least 20,962.049 kWh" and text_of(tab, "#total") == total
}

test "a new town doesn't throw away another tab's moves without asking" {
  tab = open_tab("/")
  save_unheard(tab, bare_audit(1, [garden_walk_move]))
  tab.click("New town")
  expect saved_moves(tab) == bare_audit(1, [garden_walk_move]) and says_behind(tab)
  tab.click("New town")
  tab.click("Open it")
  expect saved_moves(tab) == bare_audit(2, [])
}

test "a yes to a new town doesn't cover what's saved while the question is open" {
  tab = open_tab("/")
  tab.click("Accept move to T10")
  tab.click("New town")
  save_heard(tab, bare_audit(2, [alder_row_move]))
  tab.click("Open it")
  expect saved_moves(tab) == bare_audit(2, [alder_row_move]) and says_behind(tab)
}

test "Take back asks first, a no changes nothing, and Undo doesn't ask" {
  set_time_limit(2m)
  tab = open_log()
  accept_five_moves(tab)
  (shown, saved) = (tab.screen(), saved_text(tab))
  expect text_of(tab, "#open, #address") == "4 | 13 Ember Lane"
  for is_by_key in [false, true] {
    tab.click("Take back 8 Garden Walk")
    expect text_of(tab, "dialog :is(h2, p)")
      == "Take back the move of 8 Garden Walk to T10? | Its row and its evidence will leave the log."
    if is_by_key { tab.press("escape") } else { tab.click("Cancel") }
    expect tab.screen() == shown and saved_text(tab) == saved
  }

  screen.take_back(tab, "8 Garden Walk")
  expect logged_homes(tab) == five_homes[1..]
  expect text_of(tab, "#open, .transformer.recorded, #address") == "5 | T9 | 8 Garden Walk"
  tab.click("Undo")
  expect logged_homes(tab) == five_homes[1..4] and tab.count(role(:dialog)) == 0
}

test "a yes takes nothing back once another tab has changed the audit" {
  set_time_limit(2m)
  (first, second) = (open_log(), open_tab("/"))
  accept_five_moves(first)
  (asked, gone) = each((0, 0), (1, 0), (0, 4), (4, 4))
  first.click("Take back {five_homes[asked]}")
  second.click(role(:tab, "Log"))
  screen.take_back(second, five_homes[gone])
  first.click("Take it back")
  expect says_behind(first)
  expect logged_homes(first) == five_homes.filter(other => other != five_homes[gone])
}

test "a yes to a crew sends none to the new town that another tab has opened" {
  (first, second) = (open_desktop(), open_tab("/"))
  for step in [home("6 Cooper St"), "Send a crew"] { first.click(step) }
  second.click("New town")
  first.click("Send it")
  expect saved_moves(first) == bare_audit(2, []) and says_behind(first)
  expect log_rows(first).is_empty() and text_of(first, "#visits") == "3 visits left"
  expect text_of(first, "#total") == text_of(second, "#total")
  expect text_of(first, "#total") != "at least 20,962.049 kWh"
}
