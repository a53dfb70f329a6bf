// Reading and writing the audit that's saved in the browser.
import json
import test_tabs { BrowserTab }
import ../rules/audit { Audit }
import ../rules/records { Move }

// An audit whose moves have no evidence, as the page saved them before it had a log.
pub fn bare_audit(town_number: Int, moves: [Move]) -> Text {
  list = moves.map(move => json.encode(move)).join(",")
  `{"town_number":` + "{town_number}" + `,"moves":[` + list + `]}`
}

pub fn saved_text(tab: BrowserTab) -> Text? { tab.stored(:unsent, "work") }

// The town and the moves that are saved now, in the form that `bare_audit` gives.
pub fn saved_moves(tab: BrowserTab) -> Text {
  saved = json.try_decode<Audit>(saved_text(tab) else "") else panic("no audit is saved")
  bare_audit(saved.town_number, saved.log.map(row => row.move()))
}

// Saves as another tab would, and this one hears of it.
pub fn save_heard(tab: BrowserTab, text: Str) { tab.store(:unsent, "work", text) }

// A tab that's frozen, or in the back/forward cache, doesn't hear what another tab saves.
pub fn save_unheard(tab: BrowserTab, text: Str) {
  tab.store(:unsent, "work", text, is_heard: false)
}
