// Decides whether one meter's record looks right, and where it belongs if not.
import ./plan { MeterId, TransformerId, is_nearby, transformer_count, transformers }
import ./series { Fit, Series, correlation, reported }
import ./week { Slot }

// A move needs a day's worth of shared readings, a good fit, and a clear lead over the record.
pub const least_shared = 48
pub const good_fit = 70
pub const clear_lead = 20

// A line for each transformer, which is the average wiggle of the meters that stand for it.
pub type GroupLines = List<Series> where it.size == transformer_count

// A meter's fit with another transformer, and with its recorded one. Both are measured over the
// same `shared` half-hours, so that neither gains from a gap in the other.
pub data Comparison { transformer: TransformerId, shared: Int, fit: Fit?, recorded_fit: Fit? }

pub fn Comparison.has_enough_readings(self) -> Bool { @shared >= least_shared }

pub fn Comparison.is_clearly_better(self) -> Bool {
  (some(fit), some(recorded_fit)) = (@fit, @recorded_fit) else return false
  fit >= good_fit and fit - recorded_fit >= clear_lead
}

fn Comparison.is_convincing(self) -> Bool { @has_enough_readings() and @is_clearly_better() }

// A comparison that has no fit ranks below all that have one.
pub fn Comparison.rank(self) -> Int { @fit else -101 }

pub type Verdict = move(to: Comparison) | too_far(from: Comparison) | fits | unclear | too_few

// `fit` is with the recorded group. It's none unless there are enough `shared` readings to trust.
pub data Finding { shared: Int, fit: Fit?, comparisons: List<Comparison>, verdict: Verdict }

// `peers` is the line of the meter's recorded group, with the meter itself left out.
pub fn examine(
  meter: MeterId,
  recorded: TransformerId,
  wiggle: Series,
  peers: Series,
  groups: GroupLines,
  slots: [Slot],
) -> Finding {
  // These two are the rule for a move, stated from the readings and with its numbers written out.
  claim if result.verdict is :move(to) {
    to.transformer != recorded and plan.squared_distance(meter, to.transformer) <= 100 * 100
  }

  claim if result.verdict is :move(to) {
    is_backed_by_readings(wiggle, peers, groups[to.transformer], slots)
  }

  // A meter that has hardly reported is never moved, whatever its neighbors did.
  claim if slots.count(slot => wiggle[slot] is not none) < 48 { result.verdict is not :move(_) }

  shared = reported(peers, reported(wiggle, slots)).size
  fit = trusted_fit(wiggle, peers, slots)
  comparisons = transformers
    .filter(other => other != recorded)
    .map(other => compare(other, wiggle, peers, groups[other], slots))
  prove every other in comparisons { other.transformer != recorded }
  prove every other in comparisons {
    if other.is_convincing() {
      is_backed_by_readings(wiggle, peers, groups[other.transformer], slots)
    }
  }

  Finding { shared, fit, comparisons, verdict: judge(meter, shared, fit, comparisons) }
}

// The fit of two series over the half-hours that both reported, if there are enough of those.
pub fn trusted_fit(a: Series, b: Series, slots: [Slot]) -> Fit? {
  shared = reported(b, reported(a, slots))
  if shared.size < least_shared { none } else { correlation(a, b, shared) }
}

pub spec fn is_backed_by_readings(
  wiggle: Series,
  peers: Series,
  other: Series,
  slots: [Slot],
) -> Bool {
  opaque

  shared = reported(other, reported(peers, reported(wiggle, slots)))
  some(fit) = correlation(wiggle, other, shared) else return false
  some(recorded_fit) = correlation(wiggle, peers, shared) else return false
  shared.size >= 48 and fit >= 70 and fit >= recorded_fit + 20
}

fn compare(
  transformer: TransformerId,
  wiggle: Series,
  peers: Series,
  other: Series,
  slots: [Slot],
) -> Comparison {
  claim result.transformer == transformer
  claim result.is_convincing() == is_backed_by_readings(wiggle, peers, other, slots)

  shared = reported(other, reported(peers, reported(wiggle, slots)))
  Comparison {
    transformer,
    shared: shared.size,
    fit: correlation(wiggle, other, shared),
    recorded_fit: correlation(wiggle, peers, shared),
  }
}

fn judge(meter: MeterId, shared: Int, fit: Fit?, comparisons: [Comparison]) -> Verdict {
  // A move is suggested whenever one qualifies, and it's the one that fits best.
  claim (result is :move(_)) == comparisons.any(other => qualifies(meter, other))
  claim if result is :move(to) {
    comparisons.has(to)
      and qualifies(meter, to)
      and comparisons.all(other => not qualifies(meter, other) or other.rank() <= to.rank())
  }

  qualified = comparisons.filter(other => qualifies(meter, other))
  if qualified.max_by(other => other.rank()) is some(best) { return :move(best) }
  convincing = comparisons.filter(other => other.is_convincing())
  if convincing.max_by(other => other.rank()) is some(best) { return :too_far(best) }
  if shared < least_shared { return :too_few }
  if fit is some(found) and found >= good_fit { :fits } else { :unclear }
}

fn qualifies(meter: MeterId, other: Comparison) -> Bool {
  other.is_convincing() and is_nearby(meter, other.transformer)
}
