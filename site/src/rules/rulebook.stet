// The rules for judging a meter, stated from the readings and with their numbers written out. None
// of this runs. The claims hold the code to it, so it must stay separate from that code.
import ./brushes { Brush }
import ./matching { Comparison, Finding, is_backed_by_readings, trusted_fit }
import ./plan { MeterId, Street, TransformerId, meters, street_of }
import ./records { Move, Records }
import ./series { Fit, Series }
import ./week { Slot, all_week }
import ./wiggles { Lines, group_line }

// A transformer's witnesses are the homes that are recorded on it, and on a brushed street. The
// meter that's being judged doesn't vouch for itself.
pub spec fn witnesses_for(
  records: Records,
  streets: [Street],
  id: TransformerId,
  judged: MeterId?,
) -> [MeterId] {
  meters.filter(meter => records[meter] == id and streets.has(street_of(meter)) and judged != meter)
}

// A transformer's line is the average wiggle of its witnesses.
pub spec fn line_of(
  wiggles: Lines,
  records: Records,
  streets: [Street],
  id: TransformerId,
  judged: MeterId?,
) -> Series {
  opaque

  group_line(wiggles, witnesses_for(records, streets, id, judged))
}

// All that a meter is judged on.
pub data Facts { wiggles: Lines, records: Records, streets: List<Street>, slots: List<Slot> }

// The same town and records, over every hour and every street.
pub spec fn Facts.whole_week(self) -> Facts {
  Facts { ..self, streets: Street.all, slots: all_week }
}

// The same town and records, under another brush.
pub spec fn Facts.under(self, brush: Brush) -> Facts {
  Facts { ..self, streets: brush.streets, slots: brush.slots() }
}

// The line of the others in a meter's recorded group.
pub spec fn Facts.peer_line(self, meter: MeterId) -> Series {
  line_of(@wiggles, @records, @streets, @records[meter], meter)
}

pub spec fn Facts.line(self, id: TransformerId) -> Series {
  line_of(@wiggles, @records, @streets, id, none)
}

pub spec fn Facts.recorded_fit(self, meter: MeterId) -> Fit? {
  trusted_fit(@wiggles[meter], @peer_line(meter), @slots)
}

// How well a meter fits another transformer.
pub spec fn Facts.fit_with(self, meter: MeterId, other: TransformerId) -> Int {
  matching.shared_fit(@wiggles[meter], @peer_line(meter), @line(other), @slots)
}

// Whether a comparison has the count and the two fits that the readings give for a meter.
pub spec fn Facts.measures(self, meter: MeterId, found: Comparison) -> Bool {
  matching.is_measured(found, @wiggles[meter], @peer_line(meter), @line(found.transformer), @slots)
}

// Whether another transformer, however far away, fits a meter clearly better than its record does.
pub spec fn Facts.is_better_match(self, meter: MeterId, other: TransformerId) -> Bool {
  other != @records[meter]
    and is_backed_by_readings(@wiggles[meter], @peer_line(meter), @line(other), @slots)
}

pub spec fn Facts.has_better_match(self, meter: MeterId) -> Bool {
  any other: TransformerId { @is_better_match(meter, other) }
}

// Whether a meter fits the rest of its recorded group well, and has no better match.
pub spec fn Facts.fits_record(self, meter: MeterId) -> Bool {
  @recorded_fit(meter) is some(own) and own >= 70 and not @has_better_match(meter)
}

// The whole rule for a move. It takes a meter on a brushed street to a better match that's nearby,
// and never one that fits its record over the whole week.
pub spec fn Facts.allows(self, move: Move) -> Bool {
  @streets.has(street_of(move.meter))
    and @is_better_match(move.meter, move.to)
    and plan.squared_distance(move.meter, move.to) <= 100 * 100
    and not @whole_week().fits_record(move.meter)
}

// Whether one of the brush and the whole week passes a record, and the other has a better match.
pub spec fn Facts.is_at_odds_with_the_week(self, meter: MeterId) -> Bool {
  (@has_better_match(meter) and @whole_week().fits_record(meter))
    or (@fits_record(meter) and @whole_week().has_better_match(meter))
}

// Whether a finding says what these streets and hours show, taken by themselves.
pub spec fn Facts.bears_out(self, meter: MeterId, finding: Finding) -> Bool {
  finding.fit == @recorded_fit(meter)
    and (finding.verdict is :fits) == @fits_record(meter)
    and (finding.verdict is :move(_) | :too_far(_)) == @has_better_match(meter)
}
