// The ways for a page test to begin, other than by `open_tab`, which has nothing saved.
import test_tabs { BrowserTab, open_blank_tab, open_tab, role }
import ../rules/records { Move }
import ./saves { bare_audit, save_heard }

// The page has to be open before a test can reach its storage, so this then loads it again.
pub fn open_saved(text: Str) -> BrowserTab {
  tab = open_tab("/")
  save_heard(tab, text)
  tab.reload()
  tab
}

// Opens a town with these moves, which have no evidence.
pub fn open_audit(town_number: Int = 1, moves: [Move] = []) -> BrowserTab {
  open_saved(bare_audit(town_number, moves))
}

// The same, with the log showing.
pub fn open_log(town_number: Int = 1, moves: [Move] = []) -> BrowserTab {
  tab = open_audit(town_number: town_number, moves: moves)
  tab.click(role(:tab, "Log"))
  tab
}

// An empty log in a window of 1400 by 1000, with nothing sliding.
pub fn open_desktop(town_number: Int = 1) -> BrowserTab {
  tab = open_log(town_number: town_number)
  tab.set_reduced_motion(true)
  tab.resize(1400, 1000)
  tab
}

pub fn open_touch_screen(width: Int, height: Int = 1100) -> BrowserTab {
  tab = open_blank_tab()
  tab.add_touch_screen()
  tab.visit("/")
  tab.resize(width, height)
  tab
}
