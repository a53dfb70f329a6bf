// A brush is the part of the readings that's being looked at: some hours, and some streets.
import ./plan { Street }
import ./week { DayPart, Slot, Span }

pub data Brush { span: Span, day_part: DayPart, streets: List<Street> }

pub fn Brush.slots(self) -> List<Slot> { @span.slots(@day_part) }
