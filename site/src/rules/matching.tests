import ./samples { starting_with }
import ./week { all_week }

// Meter 19 is recorded on T1. T2, T5 and T6 are within its reach, and T12 is across the town.
const meter = 19

// Over any multiple of four slots, these two don't correlate at all.
fn quick(size: Int) -> Series { starting_with(List.filled_by(size, i => some(i % 2 * 100))) }

fn slow(size: Int) -> Series {
  starting_with(List.filled_by(size, i => some(i / 2 % 2 * 100)))
}

fn examine_against(wiggle: Series, peers: Series, other: TransformerId, line: Series) -> Finding {
  var groups: GroupLines = List.filled(transformer_count, starting_with([]))
  groups[other] = line
  examine(meter, 0, wiggle, peers, groups, all_week)
}

fn verdict_on(fit: Fit, recorded_fit: Fit) -> Verdict {
  judge(meter, 48, recorded_fit, [Comparison { transformer: 1, shared: 48, fit, recorded_fit }])
}

test "a meter that moves with the transformer next door is sent there" {
  finding = examine_against(quick(48), slow(48), 1, quick(48))
  expect finding.fit == 0
  expect finding.verdict
    == :move(Comparison { transformer: 1, shared: 48, fit: 100, recorded_fit: 0 })
}

test "a perfect match across the town isn't suggested" {
  expect examine_against(quick(48), slow(48), 11, quick(48)).verdict is :too_far(_)
}

test "every other transformer is looked at" {
  other = each(1..transformer_count)
  finding = examine_against(quick(48), slow(48), other, quick(48))
  found = Comparison { transformer: other, shared: 48, fit: 100, recorded_fit: 0 }
  expect finding.verdict == if [1, 4, 5].has(other) { :move(found) } else { :too_far(found) }
}

test "one reading too few, from any of the three, stops a move" {
  expect examine_against(quick(47), slow(96), 1, quick(96)).verdict == :too_few
  expect examine_against(quick(96), slow(47), 1, quick(96)).verdict == :too_few
  expect examine_against(quick(96), slow(96), 1, quick(47)).verdict == :unclear
}

test "a rival is measured against the record over the same half-hours" {
  // The recorded group matches perfectly for a day, which is the only day that T2 reported.
  var peers = slow(336)
  for slot in 0..48 { peers[slot] = quick(48)[slot] }
  finding = examine_against(quick(336), peers, 1, quick(48))
  expect finding.fit == 14 and finding.verdict == :unclear
}

test "a meter that's stuck on one value is left alone" {
  stuck = starting_with(List.filled(336, some(0)))
  finding = examine_against(stuck, slow(336), 1, stuck)
  expect finding.fit is none and finding.verdict == :unclear
}

test "the edges of clearly better" {
  expect verdict_on(70, 50) is :move(_)
  expect verdict_on(70, 51) == :unclear
  expect verdict_on(69, -50) == :unclear
  expect verdict_on(89, 70) == :fits
  expect verdict_on(90, 90) == :fits
}

test "the best nearby fit wins, even over a better one that's too far" {
  rivals = [(1, 80), (4, 85), (11, 99)].map(((transformer, fit)) => {
    Comparison { transformer, shared: 300, fit, recorded_fit: 10 }
  })

  expect judge(meter, 300, 10, rivals) == :move(rivals[1])
}

test "the week overrules a brush only where one passes the record and the other has a better match" {
  (near, far) = (
    Comparison { transformer: 1, shared: 48, fit: 90, recorded_fit: 10 },
    Comparison { transformer: 11, shared: 48, fit: 90, recorded_fit: 10 },
  )
  verdicts: List<Verdict> = [:move(near), :too_far(far), :fits, :unclear, :too_few]
  (brushed, weekly) = (each(0..5), each(0..5))
  expected: Verdict = match (brushed, weekly) {
    (0, 2) => :week_disagrees(:fits(near), 33)
    (1, 2) => :week_disagrees(:fits(far), 33)
    (2, 0) => :week_disagrees(:move(1), 33)
    (2, 1) => :week_disagrees(:too_far(11), 33)
    else => verdicts[brushed]
  }

  over_the_week = Finding { shared: 336, fit: 33, comparisons: [], verdict: verdicts[weekly] }
  expect reconcile(verdicts[brushed], over_the_week) == expected
}
