// The paths and scales of the charts. Paths are in the data's own units, with a half-hour for each
// step to the right, and the value negated since SVG counts downward.
import ../rules/series { Series }
import ../rules/week { Slot, Span, day_names, slots_per_day, time_label }

// A line through `slots`. It's broken at each gap, so nothing is drawn where nothing was read.
pub fn broken_line(series: Series, slots: [Slot]) -> Text {
  var path = "", last_drawn: Int? = none
  for slot in slots {
    value = series[slot] else continue

    // A stroke of no length leaves a dot, so that a lone reading still shows.
    path.add(if last_drawn == slot - 1 { "L{slot}.5 {-value}" } else { "M{slot}.5 {-value}h0" })
    last_drawn = slot
  }

  path
}

// A bar for each slot, standing on `floor`. There's a step even where there's no bar, so that the
// browser can animate one week's outline into another's.
pub fn bars(heights: [Int?], floor: Int) -> Text {
  steps = heights.map(height => "V{-max(height else floor, floor)}h1")
  "M0 {-floor}{steps.join("")}V{-floor}Z"
}

pub data Scale { low: Int, high: Int } where low < high

// The smallest scale that holds every value, and has a whole number of steps to each side of its
// middle.
pub fn scale_around(values: [Int], step: Int) -> Scale {
  require step > 0

  low = (values.min() else 0).floor_div(step)
  steps = max((values.max() else 0).ceil_div(step) - low, 1)
  Scale { low: low * step, high: (low + steps + steps % 2) * step }
}

// How far along a span a time is, in percent.
pub fn percent_along(span: Span, time: F64) -> F64 {
  100.0 * (time - F64(span.start)) / F64(span.size())
}

pub data Tick { key slot: Int, label: Text }

// Seven marks at most, at round times. Midnight is labeled with its day.
pub fn time_ticks(span: Span) -> List<Tick> {
  step = [1, 2, 4, 6, 12, 24].first_where(step => span.size() <= 6 * step) else slots_per_day
  var ticks = List<Tick>()
  for slot in span.start.ceil_div(step) * step..span.end by step {
    is_midnight = slot % slots_per_day == 0
    label = if is_midnight { day_names[slot / slots_per_day] } else { time_label(slot)[4..] }
    ticks.push(Tick { slot, label })
  }

  ticks
}
