// What the map and the week share, in telling a click from a drag.

// How many of the screen's pixels a press may slip by, and still be a click.
pub fn slip(event: PointerEvent) -> F64 {
  if event.touch or event.pen { 12.0 } else { 4.0 }
}
