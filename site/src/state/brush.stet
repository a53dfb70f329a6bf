// The hours and the streets that have been brushed, and what the readings there show.
import ../rules/plan { Street }
import ../rules/survey
import ../rules/week { DayPart, whole_week }
import ./desk

pub var span = whole_week
pub var day_part = DayPart.all_day
pub var streets: List<Street> = Street.all

pub live slots = @span.slots(@day_part)
pub live witnesses = survey.witnesses(desk.wiggle_lines, desk.current, @streets)
pub live findings = survey.survey(desk.wiggle_lines, desk.current, @witnesses, @streets, @slots)
pub live suggestions = survey.suggestions(@findings)
