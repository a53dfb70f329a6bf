// Decides whether one meter's record looks right, and where it belongs if not.
import ./brushes { Brush }
import ./lemmas { filter_twice }
import ./plan { MeterId, TransformerId, is_nearby, transformer_count, transformers }
import ./series { Fit, Series, correlation, reported }
import ./week { Slot }

part proofs/matching

// A move needs a day's worth of shared readings, a good fit, and a clear lead over the record.
pub const least_shared = 48
pub const good_fit = 70
pub const clear_lead = 20

// A line for each transformer, which is the average wiggle of the meters that stand for it.
pub type GroupLines = List<Series> where it.size == transformer_count

// A meter's fit with another transformer, and with its recorded one. Both are measured over the
// same `shared` half-hours, so that neither gains from a gap in the other.
pub data Comparison { transformer: TransformerId, shared: Int, fit: Fit?, recorded_fit: Fit? }

pub fn Comparison.has_enough_readings(self) -> Bool { @shared >= least_shared }

pub fn Comparison.is_clearly_better(self) -> Bool {
  (some(fit), some(recorded_fit)) = (@fit, @recorded_fit) else return false
  fit >= good_fit and fit - recorded_fit >= clear_lead
}

fn Comparison.is_convincing(self) -> Bool { @has_enough_readings() and @is_clearly_better() }

// A comparison that has no fit ranks below all that have one.
pub fn Comparison.rank(self) -> Int { @fit else -101 }

// What the whole week finds against a brush. If it passes the record, this keeps the match that the
// brush had found.
pub type Objection =
  | fits(despite: Comparison)
  | move(to: TransformerId)
  | too_far(from: TransformerId)

// Why a home needs no more work. This comes from the log, and never from the readings alone.
pub type Conclusion = settled(under: Brush) | confirmed

// `week_fit` is the whole week's fit with the recorded group.
pub type Verdict =
  | move(to: Comparison)
  | too_far(from: Comparison)
  | fits
  | unclear
  | too_few
  | week_disagrees(objection: Objection, week_fit: Fit?)
  | done(Conclusion)

// `fit` is with the recorded group. It's none unless there are enough `shared` readings to trust.
pub data Finding { shared: Int, fit: Fit?, comparisons: List<Comparison>, verdict: Verdict }

// This goes by `slots` alone, and leaves it to `reconcile` to weigh that against the whole week.
// `peers` is the line of the meter's recorded group, with the meter itself left out.
pub fn examine(
  meter: MeterId,
  recorded: TransformerId,
  wiggle: Series,
  peers: Series,
  groups: GroupLines,
  slots: [Slot],
) -> Finding {
  // These two are the rule for a move, stated from the readings and with its numbers written out.
  claim if result.verdict is :move(to) {
    to.transformer != recorded and plan.squared_distance(meter, to.transformer) <= 100 * 100
  }

  claim if result.verdict is :move(to) {
    is_backed_by_readings(wiggle, peers, groups[to.transformer], slots)
  }

  // Every other transformer is compared, once, and the figures come from its own line.
  claim every other: TransformerId {
    result.comparisons.count(it => it.transformer == other) == if other == recorded { 0 } else { 1 }
  }

  claim every it in result.comparisons {
    is_measured(it, wiggle, peers, groups[it.transformer], slots)
  }

  // If any transformer in town passes the rule, a move is suggested, and none that passes fits
  // better.
  claim every other: TransformerId {
    if other != recorded
        and plan.squared_distance(meter, other) <= 100 * 100
        and is_backed_by_readings(wiggle, peers, groups[other], slots) {
      result.verdict is :move(to)
        and shared_fit(wiggle, peers, groups[other], slots)
          <= shared_fit(wiggle, peers, groups[to.transformer], slots)
    }
  }

  claim if result.verdict is :move(to) { result.comparisons.has(to) }

  // A record isn't passed as right on too few readings, or on a poor fit.
  claim result.fit == trusted_fit(wiggle, peers, slots)
  claim if result.verdict is :fits { result.fit is some(own) and own >= 70 }

  // Nor while any other transformer fits clearly better, however far away that is.
  claim every other: TransformerId {
    if other != recorded and is_backed_by_readings(wiggle, peers, groups[other], slots) {
      result.verdict is :move(_) | :too_far(_)
    }
  }

  // Only such a transformer counts against a record, and without one a good fit passes it.
  claim if result.verdict is :move(best) | :too_far(best) {
    best.transformer != recorded
      and is_backed_by_readings(wiggle, peers, groups[best.transformer], slots)
  }

  claim if result.fit is some(own) and own >= 70 {
    result.verdict is :fits | :move(_) | :too_far(_)
  }

  claim result.verdict is not :week_disagrees(_, _) | :done(_)

  // A meter that has hardly reported is never moved, whatever its neighbors did.
  claim if slots.count(slot => wiggle[slot] is not none) < 48 { result.verdict is not :move(_) }

  shared = reported(peers, reported(wiggle, slots)).size
  fit = trusted_fit(wiggle, peers, slots)
  comparisons = transformers
    .filter(other => other != recorded)
    .map(other => compare(other, wiggle, peers, groups[other], slots))
  proof plan.ids_are_listed()
  prove every other: TransformerId {
    comparisons.count(it => it.transformer == other) == if other == recorded { 0 } else { 1 }
  } by {
    others = transformers.filter(id => id != recorded)
    prove comparisons.size == others.size
      and every i, it in comparisons { it.transformer == others[i] }
    counts_by_transformer(comparisons, others, other)
    prove transformers.count(id => id == other) == 1
    prove others.count(id => id == other) == if other == recorded { 0 } else { 1 }
  }

  prove every other in comparisons {
    other.rank() == shared_fit(wiggle, peers, groups[other.transformer], slots)
  }

  prove every other: TransformerId {
    other == recorded or comparisons.has(compare(other, wiggle, peers, groups[other], slots))
  }

  prove fit is none or shared >= 48 by {
    filter_twice(slots, slot => wiggle[slot] is not none, slot => peers[slot] is not none)
  }

  prove every other in comparisons { other.transformer != recorded }
  prove every other in comparisons {
    if other.is_convincing() {
      is_backed_by_readings(wiggle, peers, groups[other.transformer], slots)
    }
  }

  Finding { shared, fit, comparisons, verdict: judge(meter, shared, fit, comparisons) }
}

// Where just one of a brush and the whole week passes a record, and the other finds a better match,
// neither has its way.
pub fn reconcile(brushed: Verdict, week: Finding) -> Verdict {
  match (brushed, week.verdict) {
    (:move(best) | :too_far(best), :fits) => :week_disagrees(:fits(best), week.fit)
    (:fits, :move(best)) => :week_disagrees(:move(best.transformer), week.fit)
    (:fits, :too_far(best)) => :week_disagrees(:too_far(best.transformer), week.fit)
    else => brushed
  }
}

// The fit of two series over the half-hours that both reported, if there are enough of those.
pub fn trusted_fit(a: Series, b: Series, slots: [Slot]) -> Fit? {
  spec both = slots.filter(slot => a[slot] is not none and b[slot] is not none)
  claim result == if both.size >= 48 { correlation(a, b, both) } else { none }

  proof filter_twice(slots, slot => a[slot] is not none, slot => b[slot] is not none)
  shared = reported(b, reported(a, slots))
  prove identical(shared, both)
  if shared.size < least_shared { none } else { correlation(a, b, shared) }
}

// Those of `slots` in which the meter, its recorded group and the other group all have a value.
pub spec fn shared_slots(wiggle: Series, peers: Series, other: Series, slots: [Slot]) -> [Slot] {
  slots.filter(
    slot => wiggle[slot] is not none and peers[slot] is not none and other[slot] is not none
  )
}

pub spec fn is_backed_by_readings(
  wiggle: Series,
  peers: Series,
  other: Series,
  slots: [Slot],
) -> Bool {
  opaque

  shared = shared_slots(wiggle, peers, other, slots)
  some(fit) = correlation(wiggle, other, shared) else return false
  some(recorded_fit) = correlation(wiggle, peers, shared) else return false
  shared.size >= 48 and fit >= 70 and fit >= recorded_fit + 20
}

// The fit with the other group over those half-hours. Having none is worse than any.
pub spec fn shared_fit(wiggle: Series, peers: Series, other: Series, slots: [Slot]) -> Int {
  opaque

  correlation(wiggle, other, shared_slots(wiggle, peers, other, slots)) else -101
}

pub spec fn is_measured(
  comparison: Comparison,
  wiggle: Series,
  peers: Series,
  other: Series,
  slots: [Slot],
) -> Bool {
  opaque

  shared = shared_slots(wiggle, peers, other, slots)
  comparison.shared == shared.size
    and comparison.fit == correlation(wiggle, other, shared)
    and comparison.recorded_fit == correlation(wiggle, peers, shared)
}

fn compare(
  transformer: TransformerId,
  wiggle: Series,
  peers: Series,
  other: Series,
  slots: [Slot],
) -> Comparison {
  claim result.transformer == transformer
  claim result.is_convincing() == is_backed_by_readings(wiggle, peers, other, slots)
  claim result.rank() == shared_fit(wiggle, peers, other, slots)
  claim is_measured(result, wiggle, peers, other, slots)

  shared = reported(other, reported(peers, reported(wiggle, slots)))
  proof filters_in_turn(wiggle, peers, other, slots)
  Comparison {
    transformer,
    shared: shared.size,
    fit: correlation(wiggle, other, shared),
    recorded_fit: correlation(wiggle, peers, shared),
  }
}

fn judge(meter: MeterId, shared: Int, fit: Fit?, comparisons: [Comparison]) -> Verdict {
  // A move is suggested whenever one qualifies, and it's the one that fits best.
  claim (result is :move(_)) == comparisons.any(other => qualifies(meter, other))
  claim if result is :move(to) {
    comparisons.has(to)
      and qualifies(meter, to)
      and comparisons.all(other => not qualifies(meter, other) or other.rank() <= to.rank())
  }

  claim (result is :move(_) | :too_far(_)) == comparisons.any(other => other.is_convincing())
  claim if result is :too_far(best) { comparisons.has(best) and best.is_convincing() }
  claim if result is :fits { fit is some(own) and own >= 70 }
  claim if shared >= 48 and fit is some(own) and own >= 70 { result is not :unclear | :too_few }
  claim result is not :week_disagrees(_, _) | :done(_)

  qualified = comparisons.filter(other => qualifies(meter, other))
  if qualified.max_by(other => other.rank()) is some(best) { return :move(best) }
  convincing = comparisons.filter(other => other.is_convincing())
  if convincing.max_by(other => other.rank()) is some(best) { return :too_far(best) }
  if shared < least_shared { return :too_few }
  if fit is some(found) and found >= good_fit { :fits } else { :unclear }
}

fn qualifies(meter: MeterId, other: Comparison) -> Bool {
  other.is_convincing() and is_nearby(meter, other.transformer)
}
