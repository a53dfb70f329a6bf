// The hours and the streets that have been brushed, and what the readings there show.
import ../rules/brushes { Brush }
import ../rules/plan { Street }
import ../rules/progress
import ../rules/survey
import ../rules/week { DayPart, Span, whole_week }
import ../rules/witnesses { Witnesses }
import ./desk

// The parts are vars of their own, to keep a drag quick. A drag over the week then disturbs nothing
// that reads only the streets, such as the witnesses. Whatever needs them all reads `current`.
pub var span = whole_week
pub var day_part = DayPart.all_day
pub var streets: List<Street> = Street.all

pub live current = Brush { span: @span, day_part: @day_part, streets: @streets }
pub live slots = @span.slots(@day_part)

// These don't depend on the brush, so a drag needn't redo them.
live every_witness = Witnesses(desk.wiggle_lines, desk.current)
live conclusions = progress.conclusions(@every_witness, desk.log)
pub live open_count = progress.count_open(@every_witness, @conclusions)

pub live witnesses = @every_witness.on(@streets)
pub live findings = progress.conclude(survey.survey(@witnesses, @slots), @conclusions)
pub live suggestions = survey.suggestions(@findings)

pub fn set_span(span: Span) { @span = span }

pub fn set_day_part(part: DayPart) { @day_part = part }

pub fn clear_hours() {
  @span = whole_week
  @day_part = :all_day
}

pub live has_all_streets = @streets.size == Street.all.size

// With no street chosen there'd be nothing to look at, so that counts as choosing them all.
pub fn set_streets(chosen: [Street]) {
  @streets = Street.all.filter(street => chosen.is_empty() or chosen.has(street))
}

// The first click singles a street out, and later ones add streets or take them away.
pub fn toggle_street(street: Street) {
  if @has_all_streets { return set_streets([street]) }
  set_streets(Street.all.filter(other => @streets.has(other) != (other == street)))
}

pub fn restore(kept: Brush) {
  @span = kept.span
  @day_part = kept.day_part
  set_streets(kept.streets)
}

pub fn clear() {
  clear_hours()
  @streets = Street.all
}
