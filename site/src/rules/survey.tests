import ../made_up/town { Town, make_up }
import ../made_up/wiring { Trouble, rewired_at }
import ../testing/model
import ./records { Records, after }
import ./week { DayPart, Span, slot_count, whole_week }
import ./wiggles { town_swing, wiggles }

fn witnesses_in(town: Town, records: Records, streets: [Street]) -> Witnesses {
  Witnesses(wiggles(town.volts, town_swing(town.volts)), records).on(streets)
}

fn findings_in(town: Town, records: Records, streets: [Street], slots: [Slot]) -> Findings {
  survey(witnesses_in(town, records, streets), slots)
}

fn moves_in(town: Town, slots: [Slot]) -> List<Move> {
  suggestions(findings_in(town, town.wiring.recorded, Street.all, slots))
}

fn correction(town: Town, trouble: Trouble) -> Move {
  meter = meters.first_where(it => town.wiring.trouble_at(it) == trouble) else panic("not planted")
  Move { meter, to: town.wiring.actual[meter] }
}

// In town 290, one of the two harder mistakes shows without any brushing.
test "the whole week finds the five plain mistakes, and every suggestion is right" {
  town = make_up(each(261..=300))
  moves = moves_in(town, all_week)
  expect moves.all(move => move.to == town.wiring.actual[move.meter])
  expect moves.count(move => town.wiring.trouble_at(move.meter) is some(:plain | :car_charger)) == 5
}

test "no single day sends a meter to a transformer that never fed it" {
  town = make_up(each(1..=10))
  for day in 0..7 {
    moves = moves_in(town, Span.day_of(48 * day).slots(:all_day))
    expect not moves.is_empty() and moves.all(move => move.to == town.wiring.actual[move.meter])
  }
}

test "no street's day calls a record wrong that the week passes, or the other way round" {
  town = make_up(each(1..=10))
  records = town.wiring.recorded
  everyone = witnesses_in(town, records, Street.all)
  over_the_week = survey(everyone, all_week)
  for street in Street.all {
    standing = everyone.on([street])
    for day in 0..7 {
      for meter, finding in survey(standing, Span.day_of(48 * day).slots(:all_day)) {
        verdicts = (finding?.verdict, over_the_week[meter]?.verdict)
        expect verdicts is not (some(:move(_) | :too_far(_)), some(:fits))
        expect verdicts is not (some(:fits), some(:move(_) | :too_far(_)))
      }
    }
  }
}

test "a solar roof's mistake shows after dark, and a rewiring after it was done" {
  town = make_up(each(1..=40))
  expect moves_in(town, whole_week.slots(:dark)).has(correction(town, :solar_roof))
  weekend = Span { start: rewired_at, end: slot_count }.slots(:all_day)
  expect moves_in(town, weekend).has(correction(town, :rewired))
}

test "a weak radio and a wrong address are reported, and not moved" {
  town = make_up(each(1..=40))
  findings = findings_in(town, town.wiring.recorded, Street.all, all_week)
  expect findings[correction(town, :weak_radio).meter]?.verdict == :too_few
  expect findings[correction(town, :wrong_address).meter]?.verdict is some(:too_far(_))
}

test "accepting every suggestion leaves none" {
  town = make_up(each(1..=10))
  corrected = after(town.wiring.recorded, moves_in(town, all_week))
  expect suggestions(findings_in(town, corrected, Street.all, all_week)).is_empty()
}

test "any brush gives the fits of the plain model" (
  number: u8,
  span: Span,
  left_out: List<Street>,
) {
  town = make_up(number)
  (records, slots) = (town.wiring.recorded, span.slots(:all_day))
  streets = Street.all.filter(street => not left_out.has(street))
  (findings, lines) = (findings_in(town, records, streets, slots), model.wiggles(town))
  for meter in meters {
    expect (findings[meter] is none) == left_out.has(street_of(meter))
    fit = findings[meter]?.fit else continue
    group = meters.filter(it => records[it] == records[meter] and not left_out.has(street_of(it)))
    expected = model.fit(lines, meter, group.map(it => Int(it)), slots.map(it => Int(it)))
    expect F64(fit).is_near(100.0 * expected, 1.0)
  }
}

test "after any moves, a meter is compared with the groups of the plain model" (
  number: u8,
  moves: List<Move>,
  meter: MeterId,
  part: DayPart,
  left_out: Street,
) {
  town = make_up(number)
  (records, slots) = (after(town.wiring.recorded, moves), whole_week.slots(part))
  streets = Street.all.filter(street => street != left_out or street == street_of(meter))
  finding = findings_in(town, records, streets, slots)[meter] else panic("it's on a brushed street")

  lines = model.wiggles(town)
  groups = List.filled_by(12, id => {
    List.filled_by(96, it => it).filter(it => {
      it != meter and records[it] == id and streets.has(street_of(it))
    })
  })

  peers = groups[records[meter]]
  expect finding.comparisons.size == 11
  for found in finding.comparisons {
    rivals = groups[found.transformer]
    shared = slots.map(slot => Int(slot)).filter(slot => {
      lines[meter][slot] is not none
        and model.group_average(lines, peers, slot) is not none
        and model.group_average(lines, rivals, slot) is not none
    })

    expect found.shared == shared.size
    if shared.size < 48 { continue }
    (some(fit), some(recorded_fit)) = (found.fit, found.recorded_fit) else panic("a flat line")
    expect F64(fit).is_near(100.0 * model.fit(lines, meter, rivals, shared), 1.0)
    expect F64(recorded_fit).is_near(100.0 * model.fit(lines, meter, peers, shared), 1.0)
  }
}
