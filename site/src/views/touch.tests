// The map and the week each take both taps and drags, which a finger makes less tidily than a
// mouse.
import test_tabs { BrowserTab, css, open_blank_tab }
import ../screen { text_of }

with test_tabs

const map = css("#map")
const week = css("#week")

fn open_touch_screen(width: Int) -> BrowserTab {
  tab = open_blank_tab()
  tab.add_touch_screen()
  tab.visit("/")
  tab.resize(width, 1100)
  tab
}

fn streets(tab: BrowserTab) -> Text { text_of(tab, `.sign[aria-pressed="true"]`) }

test "a tap that wobbles picks the home, and brushes nothing" {
  tab = open_touch_screen(390)
  tab.finger_down(map, 22.0, 36.0)
  tab.finger_move(map, 25.0, 38.0)
  tab.finger_up()
  expect (text_of(tab, "#address"), streets(tab)) == ("1 Alder Row", "")
}

test "a stray second finger doesn't replace the hours that are being dragged over" {
  tab = open_touch_screen(820)
  tab.finger_down(week, 10.5, 10.0)
  tab.finger_move(week, 100.5, 10.0)
  tab.finger_down(week, 250.5, 10.0, finger: 2)
  tab.finger_up(finger: 2)
  tab.finger_up()
  expect text_of(tab, "#hours").starts_with("Mon 05:00 to Wed 02:30")
}

test "a finger brushes streets on a tablet, as the hint there says" {
  tab = open_touch_screen(820)
  expect tab.is_visible("Click a home or a transformer. Drag to brush streets.")
  tab.finger_down(map, 22.0, 36.0)
  tab.finger_move(map, 300.0, 40.0)
  tab.finger_up()
  expect streets(tab) == "Alder Row | Beacon Hill"
}
