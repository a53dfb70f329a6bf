// The map and the week each take both taps and drags, which a finger makes less tidily than a
// mouse.
import test_tabs { BrowserTab, css }
import ../testing/opening { open_touch_screen }
import ../testing/screen { brushed_streets, home, mouse_drag, text_of }

with test_tabs

const map = css("#map")
const week = css("#week")

test "a tap that wobbles picks the home, and brushes nothing" {
  tab = open_touch_screen(390)
  tab.finger_down(map, 22.0, 36.0)
  tab.finger_move(map, 25.0, 38.0)
  tab.finger_up()
  expect text_of(tab, "#address") == "1 Alder Row" and brushed_streets(tab).is_empty()
}

test "a stray second finger doesn't replace the hours that are being dragged over" {
  tab = open_touch_screen(820)
  tab.finger_down(week, 10.5, 10.0)
  tab.finger_move(week, 100.5, 10.0)
  tab.finger_down(week, 250.5, 10.0, finger: 2)
  tab.finger_up(finger: 2)
  tab.finger_up()
  expect text_of(tab, "#hours").starts_with("Mon 05:00 to Wed 02:30")
}

test "a finger brushes streets on a tablet, as the hint there says" {
  tab = open_touch_screen(820)
  expect tab.is_visible("Click a home or a transformer. Drag to brush streets.")
  tab.finger_down(map, 22.0, 36.0)
  tab.finger_move(map, 300.0, 40.0)
  tab.finger_up()
  expect brushed_streets(tab) == ["Alder Row", "Beacon Hill"]
}

// Where a press begins, where a drag from there ends, and where a stray finger lands. They're in
// the drawing's own units, of which it has `width`.
data Surface { target: Text, width: F64, from: (F64, F64), to: (F64, F64), stray: (F64, F64) }

const surfaces: List<Surface> = [
  Surface {
    target: map,
    width: 466.0,
    from: (74.0, 116.0),
    to: (300.0, 152.0),
    stray: (48.0, 232.0),
  },
  Surface {
    target: week,
    width: 336.0,
    from: (70.5, 10.0),
    to: (200.5, 10.0),
    stray: (300.5, 10.0),
  },
]

// What a gesture leaves chosen and brushed, starting from the same place each time.
fn outcome(tab: BrowserTab, gesture: fn()) -> Text {
  tab.press("r")
  tab.click(home("8 Garden Walk"))
  gesture()
  "{text_of(tab, "#address, #hours")} | {brushed_streets(tab).join(" | ")}"
}

test "a tap does what a click does, whichever way it slips" {
  set_time_limit(2m)
  (tab, surface) = (open_touch_screen(each(390, 820)), each(surfaces[0], surfaces[1]))
  (target, (x, y)) = (surface.target, surface.from)
  clicked = outcome(tab, () => mouse_drag(tab, target, (x, y), (x, y)))
  expect clicked != outcome(tab, () => {})

  pixel = surface.width / tab.bounding_box(target).width
  for (right, down) in [(9.0, 0.0), (-9.0, 0.0), (6.0, 6.0), (0.0, -9.0)] {
    tapped = outcome(tab, () => {
      tab.finger_down(target, x, y)
      tab.finger_move(target, x + right * pixel, y + down * pixel)
      tab.finger_up()
    })

    expect tapped == clicked
  }
}

type Mishap = nothing | stray_tap | stray_drag | stray_then_interrupted

test "a finger's drag does what a mouse's does, whatever another finger does meanwhile" {
  set_time_limit(2m)
  (tab, surface) = (open_touch_screen(820), each(surfaces[0], surfaces[1]))
  Surface { target, from, to, stray, .. } = surface
  untouched = outcome(tab, () => {})
  dragged = outcome(tab, () => mouse_drag(tab, target, from, to))
  expect dragged != untouched

  for mishap in Mishap.all {
    touched = outcome(tab, () => {
      tab.finger_down(target, from.0, from.1)
      tab.finger_move(target, to.0, to.1)
      if mishap != :nothing { tab.finger_down(target, stray.0, stray.1, finger: 2) }
      if mishap == :stray_drag { tab.finger_move(target, stray.0 + 30.0, stray.1, finger: 2) }
      if mishap == :stray_then_interrupted { return tab.cancel_touch() }
      if mishap != :nothing { tab.finger_up(finger: 2) }
      tab.finger_up()
    })

    expect touched == if mishap == :stray_then_interrupted { untouched } else { dragged }
  }
}

test "on a phone, a swipe still scrolls the map to its east side" {
  tab = open_touch_screen(390)
  before = tab.bounding_box(map).x
  tab.finger_down(map, 204.0, 36.0)
  tab.finger_move(map, 22.0, 36.0)
  tab.finger_up()
  expect tab.bounding_box(map).x < before - 100.0 and brushed_streets(tab).is_empty()
}
