// What's saved: what's kept, what can be read back, and what a tab does when it has missed a save.
import test_tabs { BrowserTab, TabStorageArea, open_blank_tab, open_tab, role }
import ../rules/records { Move }
import ../testing/opening { open_desktop, open_log, open_saved }
import ../testing/saves { bare_audit, save_heard, save_unheard, saved_moves, saved_text }
import ../testing/screen { accept_move, home, log_rows, says_behind, text_of }
import ../testing/town_1 { alder_row_move, garden_walk_move }

with test_tabs

test "moves outlast a reload, and Undo takes back the last one and shows it" {
  tab = open_tab("/")
  expect tab.is_disabled("Undo")
  tab.click("Accept move to T10")
  tab.click("Next")
  tab.click("Accept move to T1")
  tab.reload()
  expect text_of(tab, "#suggested, #accepted") == "3 | 2"
  tab.click("Undo")
  expect text_of(tab, "#suggested, #accepted, #address") == "4 | 1 | 9 Alder Row"
  expect tab.is_enabled("Accept move to T1")
}

test "two tabs add to the same list of moves" {
  (first, second) = (open_tab("/"), open_tab("/"))
  second.click("Next")
  first.click("Accept move to T10")
  second.click("Accept move to T1")
  expect text_of(first, "#suggested, #accepted") == "3 | 2"
}

test "a move that another tab has accepted isn't saved again" {
  tab = open_tab("/")
  save_unheard(tab, bare_audit(1, [garden_walk_move]))
  tab.click("Accept move to T10")
  expect saved_moves(tab) == bare_audit(1, [garden_walk_move])
  expect text_of(tab, "#suggested, #accepted") == "4 | 1" and says_behind(tab)
  tab.click("Undo")
  expect text_of(tab, "#suggested, #accepted") == "5 | 0"
}

test "a move isn't saved in a town that it wasn't suggested for" {
  tab = open_tab("/")
  save_unheard(tab, bare_audit(2, []))
  tab.click("Accept move to T10")
  expect saved_moves(tab) == bare_audit(2, [])
  expect text_of(tab, "#address") == "16 Cooper St" and says_behind(tab)
}

test "a move waits until the tab has shown what another tab moved" {
  tab = open_tab("/")
  save_unheard(tab, bare_audit(1, [alder_row_move]))
  tab.click("Accept move to T10")
  expect saved_moves(tab) == bare_audit(1, [alder_row_move]) and says_behind(tab)
  tab.click("Accept move to T10")
  expect saved_moves(tab) == bare_audit(1, [alder_row_move, garden_walk_move])
}

test "Undo takes back no move that this tab hasn't shown" {
  (tab, newer) = (
    open_tab("/"),
    each(bare_audit(2, [garden_walk_move]), bare_audit(1, [garden_walk_move, alder_row_move])),
  )
  tab.click("Accept move to T10")
  save_unheard(tab, newer)
  tab.click("Undo")
  expect saved_moves(tab) == newer and says_behind(tab)
}

test "Take back is refused in a tab that's out of date" {
  tab = open_log(moves: [garden_walk_move, alder_row_move])
  newer = each(bare_audit(2, [garden_walk_move, alder_row_move]), bare_audit(1, [alder_row_move]))
  save_unheard(tab, newer)
  screen.take_back(tab, "8 Garden Walk")
  expect saved_moves(tab) == newer and says_behind(tab)
}

const cooper_st_visited = `{"town_number":1,"moves":[{"meter":37,"to":1,"basis":"visit"}]}`

test "a tab that missed a visit is refused another, and catches up" {
  tab = open_tab("/")
  save_unheard(tab, cooper_st_visited)
  screen.send_crew(tab, "1 Alder Row")
  expect saved_text(tab) == cooper_st_visited and says_behind(tab)
  expect text_of(tab, "#open, #standing, #visits") == "8 | Fits its record | 2 visits left"
}

test "a tab that missed a visit is refused a move, even if no record changed" {
  tab = open_tab("/")
  save_unheard(tab, `{"town_number":1,"moves":[{"meter":0,"to":0,"basis":"visit"}]}`)
  tab.click("Accept move to T10")
  expect text_of(tab, "#accepted, #visits") == "0 | 2 visits left" and says_behind(tab)
}

test "two tabs that both ask for the last visit don't both get it" {
  (first, second) = (open_tab("/"), open_tab("/"))
  for address in ["1 Alder Row", "3 Alder Row"] { screen.send_crew(first, address) }
  first.click(home("5 Alder Row"))
  for step in ["Send a crew", "Send it"] {
    first.click(step)
    second.click(step)
  }

  expect saved_moves(second) == bare_audit(1, [0, 1, 2].map(meter => Move { meter, to: 0 }))
  expect text_of(second, "#visits") == "0 visits left" and says_behind(second)
}

test "the audit goes on when the browser's storage is full" {
  tab = open_tab("/")
  tab.set_storage_full(true)
  tab.click("Accept move to T10")
  tab.click("Next")
  tab.click("Accept move to T1")
  tab.click("Undo")
  expect text_of(tab, "#suggested, #accepted") == "4 | 1"
}

// A page test can't kill the browser. Of its storage, only the area :unsent outlasts that.
test "an accepted move is kept, with its evidence, where a killed browser won't lose it" {
  tab = open_tab("/")
  tab.click("Accept move to T10")
  expect saved_text(tab)
    == `{"town_number":1,"moves":[{"meter":83,"to":9,"basis":{"evidence":{"brush":{`
      + `"span":{"start":0,"end":336},"day_part":"all_day",`
      + `"streets":["alder","beacon","cooper","dynamo","ember","foundry","garden","harbor"]},`
      + `"distance":68,"shared":336,"fit":92,"recorded_fit":5}}}]}`
}

const brushed_move_and_visit = `{"town_number":1,"moves":[{"meter":70,"to":5,"basis":{"evidence":{`
  + `"brush":{"span":{"start":48,"end":336},"day_part":"dark","streets":["cooper","ember"]},`
  + `"distance":64,"shared":141,"fit":95,"recorded_fit":-17}}},`
  + `{"meter":18,"to":10,"basis":"visit"}]}`

test "a move is saved with every part of its brush, and a visit with none" {
  tab = open_desktop()
  for step in ["Ember Lane", "Cooper St", "Dark"] { tab.click(step) }
  tab.type("From", "48")
  accept_move(tab, "13 Ember Lane", "T6")
  screen.send_crew(tab, "6 Cooper St")
  expect saved_text(tab) == brushed_move_and_visit
}

test "a page that's opened with those saved shows them both" {
  tab = open_saved(brushed_move_and_visit)
  for step in [home("13 Ember Lane"), role(:tab, "Log")] { tab.click(step) }
  expect text_of(tab, "#open, #accepted, #standing, #visits") == "7 | 1 | Settled | 2 visits left"
  expect log_rows(tab) == [
    "13 Ember Lane | T10 | T6 | 64 m, 141 shared, 0.95 vs −0.17 Tue 00:00 to Sun 24:00 · Dark · Cooper St, Ember Lane",
    "6 Cooper St | T1 | T11 | Crew visit: its record was wrong",
  ]
}

test "an audit that an earlier version saved goes on, and doesn't come back once it's undone" {
  tab = open_blank_tab()
  tab.store(:local, "work", bare_audit(1, [alder_row_move]))
  tab.visit("/")
  tab.click("Accept move to T10")
  expect saved_moves(tab) == bare_audit(1, [alder_row_move, garden_walk_move])
  for _ in 0..2 { tab.click("Undo") }
  tab.reload()
  expect text_of(tab, "#suggested, #accepted") == "5 | 0"
}

fn says_unreadable(tab: BrowserTab) -> Bool {
  tab.count(role(:alert), showing: "The audit that's saved in this browser can't be read") == 1
}

test "an audit that can't be read doesn't vanish without a word" {
  tab = open_saved(`{"town_number":7,"moves":[{"meter":4,"to":0},{"meter":83,"to":12}]}`)
  expect text_of(tab, "#accepted") == "0" and says_unreadable(tab)
  tab.click("Accept move to T10")
  expect saved_moves(tab) == bare_audit(1, [garden_walk_move]) and not says_unreadable(tab)
}

test "a saved move to a transformer that doesn't exist isn't loaded" {
  tab = open_tab("/")
  save_heard(tab, `{"town_number":1,"moves":[{"meter":83,"to":9}]}`)
  expect text_of(tab, "#accepted") == "1"
  save_heard(tab, `{"town_number":1,"moves":[{"meter":83,"to":12}]}`)
  tab.reload()
  expect text_of(tab, "#suggested, #accepted") == "5 | 0"
}

test "a saved log with a fourth visit, or a move after a visit, isn't loaded" {
  visits = [0, 1, 2].map(meter => `{"meter":` + "{meter}" + `,"to":0,"basis":"visit"}`).join(",")
  extra = each("", `,{"meter":3,"to":0,"basis":"visit"}`, `,{"meter":1,"to":1}`)
  tab = open_tab("/")
  save_heard(tab, `{"town_number":1,"moves":[` + visits + extra + `]}`)
  expect says_unreadable(tab) == (extra != "")
}

test "whatever is saved, in either place, is shown in full or else reported" {
  set_time_limit(2m)
  whole = bare_audit(1, [garden_walk_move, alder_row_move])
  damaged = [
    whole[..whole.size - 1], whole.replace("83", "96"), whole.replace("9\}", "-1\}"),
    whole.replace(":1,", ":-1,"), whole.replace("meter", "home"), "[]", "",
  ]
  (tab, area) = (open_tab("/"), each(TabStorageArea.local, TabStorageArea.unsent))
  for text in damaged {
    tab.store(area, "work", text)
    expect text_of(tab, "#accepted") == "0" and says_unreadable(tab)
  }

  tab.store(area, "work", whole)
  expect text_of(tab, "#accepted") == "2" and not says_unreadable(tab)

  // A tab that's open keeps the last audit that it could read, and can save that again.
  tab.store(area, "work", damaged[0])
  expect text_of(tab, "#accepted") == "2" and says_unreadable(tab)
  tab.click("Undo")
  expect saved_moves(tab) == bare_audit(1, [garden_walk_move]) and not says_unreadable(tab)
}
