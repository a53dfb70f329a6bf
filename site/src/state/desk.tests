// A tab that's frozen, or in the back/forward cache, doesn't hear what another tab saves.
import test_tabs { BrowserTab, TabStorageArea, open_blank_tab, open_tab, role }
import ../rules/records { Move }
import ../screen { saved_work, text_of, work }

with test_tabs

// The first two suggestions in town 1.
const garden_walk = Move { meter: 83, to: 9 }
const alder_row = Move { meter: 4, to: 0 }

fn save_unheard(tab: BrowserTab, text: Str) { tab.store(:unsent, "work", text, is_heard: false) }

fn says_behind(tab: BrowserTab) -> Bool {
  tab.is_visible("Another tab has changed this audit, so nothing was done. Look again.")
}

test "a move that another tab has accepted isn't saved again" {
  tab = open_tab("/")
  save_unheard(tab, work(1, [garden_walk]))
  tab.click("Accept move to T10")
  expect saved_work(tab) == work(1, [garden_walk])
  expect text_of(tab, "#suggested, #accepted") == "4 | 1" and says_behind(tab)
  tab.click("Undo")
  expect text_of(tab, "#suggested, #accepted") == "5 | 0"
}

test "a move isn't saved in a town that it wasn't suggested for" {
  tab = open_tab("/")
  save_unheard(tab, work(2, []))
  tab.click("Accept move to T10")
  expect saved_work(tab) == work(2, [])
  expect text_of(tab, "#address") == "16 Cooper St" and says_behind(tab)
}

test "a move waits until the tab has shown what another tab moved" {
  tab = open_tab("/")
  save_unheard(tab, work(1, [alder_row]))
  tab.click("Accept move to T10")
  expect saved_work(tab) == work(1, [alder_row]) and says_behind(tab)
  tab.click("Accept move to T10")
  expect saved_work(tab) == work(1, [alder_row, garden_walk])
}

test "a key with nothing to do saves nothing, and blames no other tab" {
  tab = open_tab("/")
  tab.click(screen.home("6 Cooper St"))
  for key in ["a", "ctrl+z"] { tab.press(key) }
  expect tab.stored(:unsent, "work") is none and not says_behind(tab)
}

test "Undo takes back no move that this tab hasn't shown" {
  (tab, newer) = (open_tab("/"), each(work(2, [garden_walk]), work(1, [garden_walk, alder_row])))
  tab.click("Accept move to T10")
  save_unheard(tab, newer)
  tab.click("Undo")
  expect saved_work(tab) == newer and says_behind(tab)
}

test "Take back is refused in a tab that's out of date" {
  tab = screen.open_log(moves: [garden_walk, alder_row])
  newer = each(work(2, [garden_walk, alder_row]), work(1, [alder_row]))
  save_unheard(tab, newer)
  screen.take_back(tab, "8 Garden Walk")
  expect saved_work(tab) == newer and says_behind(tab)
}

const cooper_st_visited = `{"town_number":1,"moves":[{"meter":37,"to":1,"basis":"visit"}]}`

test "a tab that missed a visit is refused another, and catches up" {
  tab = open_tab("/")
  save_unheard(tab, cooper_st_visited)
  screen.send_crew(tab, "1 Alder Row")
  expect tab.stored(:unsent, "work") == cooper_st_visited and says_behind(tab)
  expect text_of(tab, "#open, #standing, #visits") == "8 | Fits its record | 2 visits left"
}

test "a tab that missed a visit is refused a move, even if no record changed" {
  tab = open_tab("/")
  save_unheard(tab, `{"town_number":1,"moves":[{"meter":0,"to":0,"basis":"visit"}]}`)
  tab.click("Accept move to T10")
  expect text_of(tab, "#accepted, #visits") == "0 | 2 visits left" and says_behind(tab)
}

test "two tabs that both ask for the last visit don't both get it" {
  (first, second) = (open_tab("/"), open_tab("/"))
  for address in ["1 Alder Row", "3 Alder Row"] { screen.send_crew(first, address) }
  first.click(screen.home("5 Alder Row"))
  for step in ["Send a crew", "Send it"] {
    first.click(step)
    second.click(step)
  }

  expect saved_work(second) == work(1, [0, 1, 2].map(meter => Move { meter, to: 0 }))
  expect text_of(second, "#visits") == "0 visits left" and says_behind(second)
}

test "a yes to a crew sends none to the new town that another tab has opened" {
  (first, second) = (screen.open_desktop(), open_tab("/"))
  for step in [screen.home("6 Cooper St"), "Send a crew"] { first.click(step) }
  second.click("New town")
  first.click("Send it")
  expect saved_work(first) == work(2, []) and says_behind(first)
  expect screen.log_rows(first).is_empty() and text_of(first, "#visits") == "3 visits left"
  expect text_of(first, "#total") == text_of(second, "#total")
  expect text_of(first, "#total") != "at least 20,962.049 kWh"
}

test "a new town doesn't throw away another tab's moves without asking" {
  tab = open_tab("/")
  save_unheard(tab, work(1, [garden_walk]))
  tab.click("New town")
  expect saved_work(tab) == work(1, [garden_walk]) and says_behind(tab)
  tab.click("New town")
  tab.click("Open it")
  expect saved_work(tab) == work(2, [])
}

test "a yes to a new town doesn't cover what's saved while the question is open" {
  tab = open_tab("/")
  tab.click("Accept move to T10")
  tab.click("New town")
  tab.store(:unsent, "work", work(2, [alder_row]))
  tab.click("Open it")
  expect saved_work(tab) == work(2, [alder_row]) and says_behind(tab)
}

test "the audit goes on when the browser's storage is full" {
  tab = open_tab("/")
  tab.set_storage_full(true)
  tab.click("Accept move to T10")
  tab.click("Next")
  tab.click("Accept move to T1")
  tab.click("Undo")
  expect text_of(tab, "#suggested, #accepted") == "4 | 1"
}

// A page test can't kill the browser. Of its storage, only the area :unsent outlasts that.
test "an accepted move is kept, with its evidence, where a killed browser won't lose it" {
  tab = open_tab("/")
  tab.click("Accept move to T10")
  expect tab.stored(:unsent, "work")
    == `{"town_number":1,"moves":[{"meter":83,"to":9,"basis":{"evidence":{"brush":{`
      + `"span":{"start":0,"end":336},"day_part":"all_day",`
      + `"streets":["alder","beacon","cooper","dynamo","ember","foundry","garden","harbor"]},`
      + `"distance":68,"shared":336,"fit":92,"recorded_fit":5}}}]}`
}

const brushed_move_and_visit = `{"town_number":1,"moves":[{"meter":70,"to":5,"basis":{"evidence":{`
  + `"brush":{"span":{"start":48,"end":336},"day_part":"dark","streets":["cooper","ember"]},`
  + `"distance":64,"shared":141,"fit":95,"recorded_fit":-17}}},`
  + `{"meter":18,"to":10,"basis":"visit"}]}`

test "a move is saved with every part of its brush, and a visit with none" {
  tab = screen.open_desktop()
  for step in ["Ember Lane", "Cooper St", "Dark"] { tab.click(step) }
  tab.type("From", "48")
  screen.accept_move(tab, "13 Ember Lane", "T6")
  screen.send_crew(tab, "6 Cooper St")
  expect tab.stored(:unsent, "work") == brushed_move_and_visit
}

test "a page that's opened with those saved shows them both" {
  tab = open_tab("/")
  tab.store(:unsent, "work", brushed_move_and_visit)
  tab.reload()
  for step in [screen.home("13 Ember Lane"), role(:tab, "Log")] { tab.click(step) }
  expect text_of(tab, "#open, #accepted, #standing, #visits") == "7 | 1 | Settled | 2 visits left"
  expect screen.log_rows(tab) == [
    "13 Ember Lane | T10 | T6 | 64 m, 141 shared, 0.95 vs −0.17 Tue 00:00 to Sun 24:00 · Dark · Cooper St, Ember Lane",
    "6 Cooper St | T1 | T11 | Crew visit: its record was wrong",
  ]
}

test "an audit that an earlier version saved goes on, and doesn't come back once it's undone" {
  tab = open_blank_tab()
  tab.store(:local, "work", work(1, [alder_row]))
  tab.visit("/")
  tab.click("Accept move to T10")
  expect saved_work(tab) == work(1, [alder_row, garden_walk])
  for _ in 0..2 { tab.click("Undo") }
  tab.reload()
  expect text_of(tab, "#suggested, #accepted") == "5 | 0"
}

fn says_unreadable(tab: BrowserTab) -> Bool {
  tab.count(role(:alert), showing: "The audit that's saved in this browser can't be read") == 1
}

test "an audit that can't be read doesn't vanish without a word" {
  tab = open_tab("/")
  tab.store(:unsent, "work", `{"town_number":7,"moves":[{"meter":4,"to":0},{"meter":83,"to":12}]}`)
  tab.reload()
  expect text_of(tab, "#accepted") == "0" and says_unreadable(tab)
  tab.click("Accept move to T10")
  expect saved_work(tab) == work(1, [garden_walk]) and not says_unreadable(tab)
}

test "a saved log with a fourth visit, or a move after a visit, isn't loaded" {
  visits = [0, 1, 2].map(meter => `{"meter":` + "{meter}" + `,"to":0,"basis":"visit"}`).join(",")
  extra = each("", `,{"meter":3,"to":0,"basis":"visit"}`, `,{"meter":1,"to":1}`)
  tab = open_tab("/")
  tab.store(:unsent, "work", `{"town_number":1,"moves":[` + visits + extra + `]}`)
  expect says_unreadable(tab) == (extra != "")
}

test "whatever is saved, in either place, is shown in full or else reported" {
  set_time_limit(2m)
  whole = work(1, [garden_walk, alder_row])
  damaged = [
    whole[..whole.size - 1], whole.replace("83", "96"), whole.replace("9\}", "-1\}"),
    whole.replace(":1,", ":-1,"), whole.replace("meter", "home"), "[]", "",
  ]
  (tab, area) = (open_tab("/"), each(TabStorageArea.local, TabStorageArea.unsent))
  for text in damaged {
    tab.store(area, "work", text)
    expect text_of(tab, "#accepted") == "0" and says_unreadable(tab)
  }

  tab.store(area, "work", whole)
  expect text_of(tab, "#accepted") == "2" and not says_unreadable(tab)

  // A tab that's open keeps the last audit that it could read, and can save that again.
  tab.store(area, "work", damaged[0])
  expect text_of(tab, "#accepted") == "2" and says_unreadable(tab)
  tab.click("Undo")
  expect saved_work(tab) == work(1, [garden_walk]) and not says_unreadable(tab)
}
