import ../made_up/town { Town, make_up }
import ../made_up/wiring { rewired_at }
import ./plan { Street }
import ./week { Span, slot_count, whole_week }
import ./wiggles { Lines, town_swing, wiggles }

fn lines_of(town: Town) -> Lines { wiggles(town.volts, town_swing(town.volts)) }

// Tries to move a home, under the brush that shows its kind of mistake.
fn try_move(edit audit: Audit, town: Town, lines: Lines, meter: MeterId) -> Row? {
  (original, trouble) = (town.wiring.recorded, town.wiring.trouble_at(meter))
  witnesses = Witnesses(lines, applied(original, audit.log))
  var brush = Brush { span: whole_week, day_part: :all_day, streets: Street.all }
  if trouble == :rewired { brush.span = Span { start: rewired_at, end: slot_count } }
  if trouble == :solar_roof { brush.day_part = :dark }
  audit.accept(Shown { audit: copy audit, original, brush, witnesses }, meter)
}

test "seven moves and two visits finish an audit, with every record right" {
  set_time_limit(2m)
  town = make_up(each(1..=20))
  lines = lines_of(town)
  var audit = Audit()
  for mistake in town.wiring.mistakes {
    if mistake.trouble is :weak_radio | :wrong_address {
      expect audit.send_crew(copy audit, mistake.meter, town.wiring.actual)
    } else {
      expect try_move(edit audit, town, lines, mistake.meter) is not none
    }
  }

  witnesses = Witnesses(lines, applied(town.wiring.recorded, audit.log))
  expect witnesses.records == town.wiring.actual
  expect progress.count_open(witnesses, progress.conclusions(witnesses, audit.log)) == 0
}

// The steps keep to the nine planted mistakes, so that they often meet at one home.
type Planted = Int where 0 <= it < 9
type Step = accept(Planted) | send_crew(Planted) | take_back(Planted) | undo

test "any steps leave the log and the records of a plain model" (steps: [Step; 16]) {
  set_time_limit(2m)
  town = make_up(1)
  (lines, actual) = (lines_of(town), town.wiring.actual)
  homes = town.wiring.mistakes.map(mistake => mistake.meter)
  var audit = Audit(), rows = List<Row>(), visited = List<MeterId>()
  var expected = copy town.wiring.recorded
  for step in steps {
    match step {
      :accept(i) => if try_move(edit audit, town, lines, homes[i]) is some(row) {
        expect not visited.has(homes[i])
        rows.push(row)
      }
      :send_crew(i) => {
        _ = audit.send_crew(copy audit, homes[i], actual)
        if visited.size < 3 and not visited.has(homes[i]) {
          visited.push(homes[i])
          rows.push(Row { meter: homes[i], to: actual[homes[i]], basis: :visit })
        }
      }
      :take_back(at) => {
        _ = audit.take_back(copy audit, at)
        if rows.get(at)?.meter is some(meter)
            and not visited.has(meter)
            and rows.find_last_where(row => row.meter == meter) == at {
          _ = rows.remove(at)
        }
      }
      :undo => {
        _ = audit.undo(copy audit)
        if rows.last()?.basis != :visit { _ = rows.pop() }
      }
    }

    expect audit.log == rows
  }

  for row in rows { expected[row.meter] = row.to }
  expect applied(town.wiring.recorded, audit.log) == expected
  expect visited.all(meter => expected[meter] == actual[meter])
  expect json.try_decode<Audit>(json.encode(audit)) == audit
}
