// Tells a click from a drag, for the three surfaces that take a press. They differ only in
// `is_drag` and `is_choosy`.
import ../rules/aim { Spot }
import ../rules/plan { Point }
import ../rules/week { Slot, whole_week }

pub type Surface = map | week | chart

// Whether a pointer has gone too many of the screen's pixels for its press to be a click.
fn Surface.is_drag(self, down: PointerEvent, now: PointerEvent) -> Bool {
  slip = if now.touch or now.pen { 12.0 } else { 4.0 }
  match self {
    :map => pixels_on_map(down, now) > slip
    // Going up or down stays on the same hours.
    :week => (now.x - down.x).abs() >= slip
    // A drag does nothing here, so a mouse may slip as far as a dot reaches.
    :chart => spot_of(down).distance_to(spot_of(now)) > aim.reach
  }
}

// The map and the week hear only the main button, and only the finger that began a press. The chart
// hears them all, and waits for the browser to say that they made a click.
fn Surface.is_choosy(self) -> Bool { self != :chart }

// A press is a click until it has been dragged. `kept` is what its view noted as it began, such as
// the brush to put back if the browser takes the gesture away.
pub data Press<Kept> { down: PointerEvent, kept: Kept, dragged_to: PointerEvent? = none }

// Follows one press at a time.
pub type Gesture<Kept> { surface: Surface, pub readonly press: Press<Kept>? = none }

pub fn Gesture.new(surface: Surface) -> Gesture<Kept> { Gesture { surface } }

fn Gesture.is_stray(self, event: PointerEvent) -> Bool {
  @surface.is_choosy() and @press is some(held) and held.down.id != event.id
}

pub fn Gesture.begin(edit self, event: PointerEvent, take kept: Kept) {
  if @is_stray(event) or (@surface.is_choosy() and event.button != 0) { return }
  @press = Press { down: event, kept }
}

// If the pointer is dragging, this returns the event that the drag began with.
pub fn Gesture.follow(edit self, event: PointerEvent) -> PointerEvent? {
  if @is_stray(event) { return none }
  edit held = try @press
  if held.dragged_to is none and not @surface.is_drag(held.down, event) { return none }
  held.dragged_to = event
  held.down
}

pub fn Gesture.finish(edit self, event: PointerEvent) -> Press<Kept>? {
  if @is_stray(event) { none } else { @press.take() }
}

pub fn Gesture.cancel(edit self) -> Press<Kept>? { @press.take() }

// Where a pointer is: on the map's plan, in the week, and in the window.
pub fn point_under(event: PointerEvent) -> Point {
  scale = F64(plan.width) / event.width
  Point {
    x: (event.x * scale).round().to_int_clamped(0, plan.width),
    y: (event.y * scale).round().to_int_clamped(0, plan.height),
  }
}

pub fn slot_under(event: PointerEvent) -> Slot { whole_week.slot_at(event.x / event.width) }

pub fn spot_of(event: PointerEvent) -> Spot { Spot { x: event.client_x, y: event.client_y } }

fn pixels_on_map(down: PointerEvent, now: PointerEvent) -> F64 {
  (from, to) = (point_under(down), point_under(now))
  F64(to.x - from.x).hypot(F64(to.y - from.y)) * now.width / F64(plan.width)
}
