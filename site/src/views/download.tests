import test_tabs { BrowserTab, css, open_tab, role }
import ../made_up/town
import ../rules/plan { meters }
import ../rules/records { Move }
import ../testing/opening { open_log, open_touch_screen }
import ../testing/saves { bare_audit, save_unheard, saved_text }
import ../testing/screen {
  accept_move, bar_heights, home, log_rows, pole, send_crew, take_back, text_of,
}
import ../testing/town_1 { garden_walk_move }

with test_tabs

fn download(tab: BrowserTab) -> Text {
  count = tab.downloads().size
  tab.click("Download loads")
  tab.downloads()[count].text()
}

// The rows below the headings, by their first five columns.
fn rows(file: Str) -> List<Text> {
  file.lines()[1..].map(line => line.split(',').list()[..5].join(","))
}

test "the file is named for the town, and has each transformer's week in turn" {
  tab = open_tab("/")
  file = download(tab)
  expect tab.downloads().map(it => copy it.name) == ["town-1-loads.csv"]
  expect file.starts_with("Transformer,Time,Load kW,Rating kW,Spare kW,")
  expect tab.downloads()[0].body.all(byte => byte < 128)

  found = rows(file)
  expect found.size == 4032
  expect found[..2] == ["T1,Mon 00:00,5.870,40.000,34.130", "T1,Mon 00:30,5.836,40.000,34.164"]
  expect found[336] == "T2,Mon 00:00,3.796,30.000,26.204"
  expect found[4031] == "T12,Sun 23:30,8.070,35.000,26.930"
}

test "moves and a Take back change just their two transformers' rows" {
  tab = open_tab("/")
  before = download(tab)
  expect rows(before).has("T9,Wed 18:30,39.842,55.000,15.158")
  expect rows(before).has("T10,Wed 18:30,25.036,30.000,4.964")

  for address in ["8 Garden Walk", "7 Ember Lane"] { accept_move(tab, address, "T10") }
  after = download(tab)
  expect rows(after).has("T9,Wed 18:30,14.464,55.000,40.536")
  expect rows(after).has("T10,Wed 18:30,50.414,30.000,-20.414")
  expect after.lines()[..=8 * 336] == before.lines()[..=8 * 336]
  expect after.lines()[1 + 10 * 336..] == before.lines()[1 + 10 * 336..]

  tab.click(role(:tab, "Log"))
  take_back(tab, "8 Garden Walk")
  last = rows(download(tab))
  expect last.has("T9,Wed 18:30,26.626,55.000,28.374")
  expect last.has("T10,Wed 18:30,38.252,30.000,-8.252")
}

test "a slight overload keeps its minus, and Undo gives the first file again" {
  tab = open_tab("/")
  first = download(tab)
  accept_move(tab, "8 Garden Walk", "T10")
  expect rows(download(tab)).has("T10,Wed 20:30,30.104,30.000,-0.104")
  tab.click("Undo")
  expect download(tab) == first
}

test "a visit moves a home's load, and still does after a reload" {
  tab = open_tab("/")
  before = rows(download(tab))
  expect before.has("T1,Mon 18:00,20.982,40.000,19.018")
  expect before.has("T11,Mon 18:00,26.096,40.000,13.904")

  send_crew(tab, "6 Cooper St")
  tab.reload()
  after = rows(download(tab))
  expect after.has("T1,Mon 18:00,19.638,40.000,20.362")
  expect after.has("T11,Mon 18:00,27.440,40.000,12.560")
}

test "a download by keyboard ignores the brush and the chosen home, and leaves them alone" {
  tab = open_tab("/")
  first = download(tab)
  for step in [home("9 Alder Row"), "Alder Row", "Dark", role(:tab, "Log")] { tab.click(step) }
  tab.type("From", "192")
  shown = tab.screen()

  tab.press_in("Download loads", each("enter", "space"))
  expect tab.downloads().map(it => it.text()) == [first, first]
  expect text_of(tab, `#hours, #address, .side:not(.case) [aria-pressed="true"]`).lower_ascii()
    == "alder row | fri 00:00 to sun 24:00 · 72 readings | dark | 9 alder row"
  expect tab.screen() == shown and tab.is_focused("Download loads")
  expect log_rows(tab).is_empty() and saved_text(tab) is none
}

test "a tap on a phone downloads the new town's loads" {
  tab = open_touch_screen(360, height: 740)
  for step in ["New town", "Download loads"] { tab.tap(step) }
  expect tab.downloads().map(it => copy it.name) == ["town-2-loads.csv"]
  found = rows(tab.downloads()[0].text())
  expect found[0] == "T1,Mon 00:00,5.158,30.000,24.842"
  expect found[4031..] == ["T12,Sun 23:30,6.072,30.000,23.928"]
  expect not tab.overflows_horizontally(css("html"))
}

fn watts_in(cell: Str) -> Int {
  cell.replace(".", "").to_int() else panic("{cell} isn't a figure")
}

// Brings each transformer's chart into view, and compares it with that transformer's rows.
fn expect_file_matches_charts(tab: BrowserTab) {
  lines = download(tab).lines()[1..].map(line => line.split(',').list().map(cell => copy cell))
  for number in 1..=12 {
    tab.click(css(`.transformer[data-transformer="` + "{number - 1}" + `"]`))
    (chart, week) = ("#load-{number}", lines.filter(cells => cells[0] == "T{number}"))
    expect bar_heights(tab, "{chart} .partial") == week.map(cells => watts_in(cells[2]))
    expect bar_heights(tab, "{chart} .measured")
      == week.map(cells => if cells[5] == "0" { watts_in(cells[2]) } else { 0 })
    rating = tab.attribute(css("{chart} .rating"), "d")
    expect week.all(cells => rating == "M0 -{watts_in(cells[3])}H336")
  }
}

test "the file agrees with all twelve charts after moves, a visit, an Undo and a Take back" {
  set_time_limit(2m)
  tab = open_log()
  expect_file_matches_charts(tab)
  accept_move(tab, "8 Garden Walk", "T10")
  send_crew(tab, "11 Cooper St")
  accept_move(tab, "9 Alder Row", "T1")
  accept_move(tab, "7 Ember Lane", "T10")
  expect_file_matches_charts(tab)
  tab.click("Undo")
  expect_file_matches_charts(tab)
  take_back(tab, "8 Garden Walk")
  expect_file_matches_charts(tab)
}

test "a tab that has missed a move downloads what its charts show, and saves nothing" {
  (tab, newer) = (open_tab("/"), bare_audit(2, [garden_walk_move]))
  save_unheard(tab, newer)
  expect_file_matches_charts(tab)
  expect tab.downloads()[0].name == "town-1-loads.csv" and saved_text(tab) == newer
}

test "a download leaves the log, the rival and the rest of the screen as they were" {
  tab = open_log()
  accept_move(tab, "8 Garden Walk", "T10")
  send_crew(tab, "6 Cooper St")
  tab.click(pole("T4"))
  (shown, saved) = (tab.screen(), saved_text(tab))
  expect download(tab) == download(tab)
  expect tab.screen() == shown and saved_text(tab) == saved
}

fn plain_figure(amount: Int) -> Text { (F64(amount) / 1000.0).to_fixed(3) }

// The whole file, worked out from the raw readings.
fn plain_lines(town_number: Int, moves: [Move]) -> List<Text> {
  readings = town.make_up(town_number)
  var records = copy readings.wiring.recorded
  for move in moves { records[move.meter] = move.to }

  var lines = List<Text>()
  for id in 0..12 {
    (group, rating) = (meters.filter(meter => records[meter] == id), readings.rated_watts[id])
    for slot in 0..336 {
      day = ["Mon", "Tue", "Wed", "Thu", "Fri", "Sat", "Sun"][slot / 48]
      time = "{day} {(slot % 48 / 2).zero_pad(2)}:{if slot % 2 == 0 { "00" } else { "30" }}"
      arrived = group.filter_map(meter => readings.usage[meter][slot])
      (load, lost) = (2 * arrived.sum(wh => Int(wh)), group.size - arrived.size)
      figures = [load, rating, rating - load].map(plain_figure).join(",")
      note = if lost > 0 { "Load is at least this and spare is at most this" } else { "" }
      lines.push("T{id + 1},{time},{figures},{lost},{note}")
    }
  }

  lines
}

test "every row follows the raw readings, even with all the homes on one transformer" {
  (town_number, moved) = each((1, 0), (2, 40), (1234, 96))
  moves = meters[..moved].map(meter => Move { meter, to: 8 })
  tab = open_log(town_number: town_number, moves: moves)
  lines = download(tab).lines()[1..].map(line => copy line)
  expect tab.downloads()[0].name == "town-{town_number}-loads.csv"
  expect lines == plain_lines(town_number, moves)
  expect lines.any(line => line.ends_with(",0,")) and lines.any(line => line.ends_with("most this"))
}
