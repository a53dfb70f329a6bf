// The week that the readings cover, and the part of it that someone has brushed.

pub const slots_per_day = 48
pub const slot_count = 7 * slots_per_day

// A half-hour, counted from midnight on Monday morning.
pub type Slot = Int where 0 <= it < slot_count

pub const day_names: List<Text> = ["Mon", "Tue", "Wed", "Thu", "Fri", "Sat", "Sun"]

// When a slot begins, such as "Tue 18:30". Given `slot_count`, it says when the week ends.
pub fn time_label(slot: Int) -> Text {
  require 0 <= slot <= slot_count

  if slot == slot_count { return "Sun 24:00" }
  minutes = slot % slots_per_day * 30
  "{day_names[slot / slots_per_day]} {(minutes / 60).zero_pad(2)}:{(minutes % 60).zero_pad(2)}"
}

pub table DayPart | label: Str | hours: Str {
  all_day         | "All day"  | "00–24"
  daylight        | "Daylight" | "06–18"
  dark            | "Dark"     | "18–06"
}

pub fn DayPart.has(self, slot: Slot) -> Bool {
  spec minutes = slot * 30 % (24 * 60)
  claim result == (self == :all_day or (self == :daylight) == (6 * 60 <= minutes < 18 * 60))

  is_light = 6 <= slot % slots_per_day / 2 < 18
  match self {
    :all_day => true
    :daylight => is_light
    :dark => not is_light
  }
}

// The slots from `start` up to, but not including, `end`.
pub data Span { start: Int, end: Int } where 0 <= start < end <= slot_count

pub const whole_week = Span { start: 0, end: slot_count }
pub const all_week: List<Slot> = whole_week.slots(:all_day)

// The claims about the whole week rest on this list, so it mustn't skip or repeat a half-hour.
pub proof fn all_week_is_listed() { claim all_week == range_list(0, 7 * 48) }

// The span that a drag from one slot to another covers, whichever way it went.
pub fn Span.between(one: Slot, other: Slot) -> Span {
  Span { start: min(one, other), end: max(one, other) + 1 }
}

pub fn Span.day_of(slot: Slot) -> Span {
  midnight = slot - slot % slots_per_day
  Span { start: midnight, end: midnight + slots_per_day }
}

// The span between two times. If they're the same, it's the half-hour next to them.
pub fn Span.covering(from: Int, to: Int) -> Span {
  start = from.clamp(0, slot_count - 1)
  Span { start, end: to.clamp(start + 1, slot_count) }
}

pub fn Span.size(self) -> Int { @end - @start }

// The slot that lies this share of the way along the span, or the nearest one at its ends.
pub fn Span.slot_at(self, share: F64) -> Slot {
  (F64(@start) + share * F64(@size())).floor().to_int_clamped(@start, @end - 1)
}

pub fn Span.slots(self, part: DayPart) -> List<Slot> {
  claim every slot: Slot {
    result.has(slot) == (@start <= slot < @end and part.has(slot))
  }

  // No half-hour is counted twice.
  claim every i in 1..result.size { result[i - 1] < result[i] }

  var slots = List<Slot>()
  for slot in @start..@end {
    if part.has(slot) { slots.push(slot) }
  }

  slots
}
