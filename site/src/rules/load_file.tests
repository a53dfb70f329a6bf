// The lines of a file in which every half-hour is idle but T2's second.
fn lines_with(load: Load) -> List<Text> {
  var curves = List.filled(12, List.filled(336, Load { known_wh: 0, missing: 0 }))
  curves[1][1] = load
  text(curves, List.filled_by(12, id => 25_000 + 5000 * id))
    .split_text("\r\n")
    .list()
    .map(line => copy line)
}

fn line_for(known_wh: Int, missing: Int = 0) -> Text { lines_with(Load { known_wh, missing })[338] }

test "the headings come first, and then each transformer's week in turn" {
  lines = lines_with(Load { known_wh: 0, missing: 0 })
  expect lines[0] == "Transformer,Time,Load kW,Rating kW,Spare kW,Missing readings,Note"
  expect lines[1] == "T1,Mon 00:00,0.000,25.000,25.000,0,"
  expect lines[336] == "T1,Sun 23:30,0.000,25.000,25.000,0,"
  expect lines[337] == "T2,Mon 00:00,0.000,30.000,30.000,0,"
  expect lines[4032..] == ["T12,Sun 23:30,0.000,80.000,80.000,0,", ""]
}

test "a figure has three decimals, a plain hyphen and no separator" {
  expect line_for(1) == "T2,Mon 00:30,0.002,30.000,29.998,0,"
  expect line_for(15_000) == "T2,Mon 00:30,30.000,30.000,0.000,0,"
  expect line_for(15_001) == "T2,Mon 00:30,30.002,30.000,-0.002,0,"

  // This is the most that 96 meters can report.
  expect line_for(96 * 65_535) == "T2,Mon 00:30,12582.720,30.000,-12552.720,0,"
}

test "a missing reading is told apart from a reading of zero" {
  note = "Load is at least this and spare is at most this"
  expect line_for(0) == "T2,Mon 00:30,0.000,30.000,30.000,0,"
  expect line_for(0, missing: 8) == "T2,Mon 00:30,0.000,30.000,30.000,8,{note}"
  expect line_for(16_000, missing: 1) == "T2,Mon 00:30,32.000,30.000,-2.000,1,{note}"
}
