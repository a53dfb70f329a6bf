import test_tabs { BrowserTab, css, open_blank_tab, open_tab, role }
import ../screen { accept_move, home, log_rows, send_crew, text_of }

with test_tabs

fn download(tab: BrowserTab) -> Text {
  count = tab.downloads().size
  tab.click("Download loads")
  tab.downloads()[count].text()
}

// The rows below the headings, by their first five columns.
fn rows(file: Str) -> List<Text> {
  file.lines()[1..].map(line => line.split(',').list()[..5].join(","))
}

test "the file is named for the town, and has each transformer's week in turn" {
  tab = open_tab("/")
  file = download(tab)
  expect tab.downloads().map(it => copy it.name) == ["town-1-loads.csv"]
  expect file.starts_with("Transformer,Time,Load kW,Rating kW,Spare kW,")
  expect tab.downloads()[0].body.all(byte => byte < 128)

  found = rows(file)
  expect found.size == 4032
  expect found[..2] == ["T1,Mon 00:00,5.870,40.000,34.130", "T1,Mon 00:30,5.836,40.000,34.164"]
  expect found[336] == "T2,Mon 00:00,3.796,30.000,26.204"
  expect found[4031] == "T12,Sun 23:30,8.070,35.000,26.930"
}

test "moves and a Take back change just their two transformers' rows" {
  tab = open_tab("/")
  before = download(tab)
  expect rows(before).has("T9,Wed 18:30,39.842,55.000,15.158")
  expect rows(before).has("T10,Wed 18:30,25.036,30.000,4.964")

  for address in ["8 Garden Walk", "7 Ember Lane"] { accept_move(tab, address, "T10") }
  after = download(tab)
  expect rows(after).has("T9,Wed 18:30,14.464,55.000,40.536")
  expect rows(after).has("T10,Wed 18:30,50.414,30.000,-20.414")
  expect after.lines()[..=8 * 336] == before.lines()[..=8 * 336]
  expect after.lines()[1 + 10 * 336..] == before.lines()[1 + 10 * 336..]

  tab.click(role(:tab, "Log"))
  tab.click("Take back 8 Garden Walk")
  last = rows(download(tab))
  expect last.has("T9,Wed 18:30,26.626,55.000,28.374")
  expect last.has("T10,Wed 18:30,38.252,30.000,-8.252")
}

test "a slight overload keeps its minus, and Undo gives the first file again" {
  tab = open_tab("/")
  first = download(tab)
  accept_move(tab, "8 Garden Walk", "T10")
  expect rows(download(tab)).has("T10,Wed 20:30,30.104,30.000,-0.104")
  tab.click("Undo")
  expect download(tab) == first
}

test "a visit moves a home's load, and still does after a reload" {
  tab = open_tab("/")
  before = rows(download(tab))
  expect before.has("T1,Mon 18:00,20.982,40.000,19.018")
  expect before.has("T11,Mon 18:00,26.096,40.000,13.904")

  send_crew(tab, "6 Cooper St")
  tab.reload()
  after = rows(download(tab))
  expect after.has("T1,Mon 18:00,19.638,40.000,20.362")
  expect after.has("T11,Mon 18:00,27.440,40.000,12.560")
}

test "a download by keyboard ignores the brush and the chosen home, and leaves them alone" {
  tab = open_tab("/")
  first = download(tab)
  for step in [home("9 Alder Row"), "Alder Row", "Dark", role(:tab, "Log")] { tab.click(step) }
  tab.type("From", "192")
  shown = tab.screen()

  tab.press_in("Download loads", each("enter", "space"))
  expect tab.downloads().map(it => it.text()) == [first, first]
  expect text_of(tab, `#hours, #address, .side:not(.case) [aria-pressed="true"]`).lower_ascii()
    == "alder row | fri 00:00 to sun 24:00 · 72 readings | dark | 9 alder row"
  expect tab.screen() == shown and tab.is_focused("Download loads")
  expect log_rows(tab).is_empty() and tab.stored(:unsent, "work") is none
}

test "a tap on a phone downloads the new town's loads" {
  tab = open_blank_tab()
  tab.add_touch_screen()
  tab.visit("/")
  tab.resize(360, 740)
  for step in ["New town", "Download loads"] { tab.tap(step) }
  expect tab.downloads().map(it => copy it.name) == ["town-2-loads.csv"]
  found = rows(tab.downloads()[0].text())
  expect found[0] == "T1,Mon 00:00,5.158,30.000,24.842"
  expect found[4031..] == ["T12,Sun 23:30,6.072,30.000,23.928"]
  expect not tab.overflows_horizontally(css("html"))
}
