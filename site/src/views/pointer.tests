// How the map, the week and the fit chart each tell a mouse's click from its drag.
import test_tabs { BrowserTab, css }
import ../testing/opening { open_desktop }
import ../testing/screen { brushed_streets, dot, home, meter_at, mouse_drag, text_of }

with test_tabs

const strip = css("#week")
const all_hours = "Mon 00:00 to Sun 24:00 · 336 readings"

// On a new page, presses the middle of a target, moves so many pixels to the right, and lets go.
fn after_slipping(target: Str, pixels: F64) -> BrowserTab {
  tab = open_desktop()
  (box, page) = (tab.bounding_box(target), tab.bounding_box(css("main")))
  (x, y) = (box.x - page.x + box.width / 2.0, box.y - page.y + box.height / 2.0)
  mouse_drag(tab, css("main"), (x, y), (x + pixels, y))
  tab
}

test "on the map, a slip of 2 pixels chooses a home, and one of 8 brushes its street" {
  clicked = after_slipping(home("1 Alder Row"), 2.0)
  expect text_of(clicked, "#hours, #address") == "{all_hours} | 1 Alder Row"
  expect brushed_streets(clicked).is_empty()

  dragged = after_slipping(home("1 Alder Row"), 8.0)
  expect text_of(dragged, "#address, #standing") == "9 Alder Row | Move suggested"
  expect brushed_streets(dragged) == ["Alder Row"]
}

test "on the week, a slip of 2 pixels brushes a day, and one of 8 just the hours under it" {
  expect text_of(after_slipping(strip, 2.0), "#hours") == "Thu 00:00 to Fri 00:00 · 48 readings"

  dragged = after_slipping(strip, 8.0)
  expect text_of(dragged, "#hours").starts_with("Thu 12:00 to ")
  expect dragged.value("To").to_int() is some(end) and end - 168 < 10
}

test "in the fit chart, a slip of 2 or 8 pixels chooses a home, and brushes nothing" {
  tab = after_slipping(dot(meter_at("9 Alder Row")), each(2.0, 8.0))
  expect text_of(tab, "#hours, #address") == "{all_hours} | 9 Alder Row"
  expect brushed_streets(tab).is_empty()
}

test "the right button neither chooses nor brushes" {
  tab = open_desktop()
  for target in [home("1 Alder Row"), strip, dot(meter_at("9 Alder Row"))] {
    tab.right_click(target)
    expect text_of(tab, "#hours, #address") == "{all_hours} | 8 Garden Walk"
    expect brushed_streets(tab).is_empty()
  }
}
