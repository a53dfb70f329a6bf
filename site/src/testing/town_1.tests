// Town 1, where the page opens when nothing is saved. These are its planted mistakes:
//
//   8 Garden Walk, 7 Ember Lane   car chargers    recorded on T9, fed by T10
//   9 Alder Row                   plain           recorded on T2, fed by T1
//   9 Dynamo Way                  plain           recorded on T8, fed by T7
//   2 Foundry St                  plain           recorded on T7, fed by T11
//   13 Ember Lane                 solar roof      recorded on T10, fed by T6
//   9 Beacon Hill                 rewired         recorded on T4, fed by T3 from Thursday noon
//   11 Cooper St                  weak radio      recorded on T6, fed by T2
//   6 Cooper St                   wrong address   recorded on T1, fed by T11
import test_tabs { BrowserTab }
import ../rules/records { Move }
import ./screen { text_of }

// The meters that are recorded on T9 and T10 before any move.
pub const t9: List<Int> = [64, 65, 66, 67, 80, 81, 82, 83]
pub const t10: List<Int> = [68, 69, 70, 71, 84, 85, 86, 87]

// The first two suggestions.
pub const garden_walk_move = Move { meter: 83, to: 9 }
pub const alder_row_move = Move { meter: 4, to: 0 }

// The homes that the whole week would move, in the order that Next comes to them.
pub const five_homes: List<Text> = [
  "8 Garden Walk", "9 Alder Row", "9 Dynamo Way", "2 Foundry St", "7 Ember Lane",
]

// Accepts each of their moves, and presses Next after it.
pub fn accept_five_moves(tab: BrowserTab) {
  for turn, to in ["T10", "T1", "T7", "T11", "T10"] {
    expect text_of(tab, "#address") == five_homes[turn]
    tab.click("Accept move to {to}")
    tab.click("Next")
  }
}
