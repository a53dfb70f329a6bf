// The week, drawn as the swing that the whole town shares. Dragging over it brushes the hours.
import widgets/range_slider { Range }
import ../rules/matching { least_shared }
import ../rules/series { present }
import ../rules/week { DayPart, Span, all_week, slot_count, time_label, whole_week }
import ../state/brush
import ../state/desk
import ./plot { Playhead }
import ./pointer { Gesture, slot_under }
import ./shapes { bars, broken_line, percent_along, scale_around, time_ticks }

pub view Hours() {
  live count = brush.slots.size

  <section class="panel" aria-labelledby="hours-title">
    <header>
      <h2 id="hours-title">"Hours"</h2>
      <p id="hours" class.short={@count < least_shared}>
        "{time_label(brush.span.start)} to {time_label(brush.span.end)} · {@count.with_noun("reading", "readings")}"
        if @count < least_shared { ", too few" }
      </p>
      <button class="ghost small" disabled={@count == slot_count} on.click={brush.clear_hours()}>
        "Reset hours"
      </button>
      <div class="segmented" role="group" aria-label="Time of day">
        for part in DayPart.all {
          <button
            class="small"
            data-tip={part.hours}
            aria-pressed={part == brush.day_part}
            on.click={brush.set_day_part(part)}
          >
            {part.label}
          </button>
        }
      </div>
    </header>
    <div>
      <WeekStrip/>
      <Thumbs/>
    </div>
  </section>
}

view WeekStrip() {
  var gesture = Gesture<Span>(:week)

  live scale = scale_around(present(desk.swing), 100)
  live left_out =
    List.filled_by(slot_count, slot => if brush.slots.has(slot) { none } else { some(@scale.high) })

  fn follow(event: PointerEvent) {
    down = @gesture.follow(event) else return
    brush.set_span(Span.between(slot_under(down), slot_under(event)))
  }

  fn finish(event: PointerEvent) {
    press = @gesture.finish(event) else return
    if press.dragged_to is none { brush.set_span(Span.day_of(slot_under(press.down))) }
  }

  fn cancel() {
    if @gesture.cancel() is some(press) { brush.set_span(press.kept) }
  }

  <div class="strip">
    <svg
      id="week"
      viewBox="0 {-@scale.high} {slot_count} {@scale.high - @scale.low}"
      preserveAspectRatio="none"
      role="img"
      aria-label="The voltage swing that the whole town shares"
      on.pointerdown={@gesture.begin(event, brush.span)}
      on.pointermove={follow(event)}
      on.pointerup={finish(event)}
      on.pointercancel={cancel()}
    >
      <path class="swing" d={broken_line(desk.swing, all_week)}/>
      <path class="left-out" d={bars(@left_out, @scale.low)}/>
    </svg>
    for tick in time_ticks(whole_week) {
      <span class="day" style.left="{percent_along(whole_week, F64(tick.slot))}%">
        {tick.label}
      </span>
    }
    <Playhead span={whole_week}/>
  </div>
}

fn brushed_range() -> Range { Range { low: brush.span.start, high: brush.span.end } }

// The slider does the same as a drag, for a keyboard. It needs a var, which is kept in step with
// the brush in both directions.
view Thumbs() {
  var range = brushed_range()

  task follow_brush {
    restart on brush.span

    @range = brushed_range()
  }

  task lead_brush {
    restart on @range

    brush.set_span(Span.covering(@range.low, @range.high))

    // Thumbs that have met are parted again, even if the brush stays as it was.
    @range = brushed_range()
  }

  <range_slider.Slider
    aria-label="Hours"
    low_label="From"
    high_label="To"
    max={slot_count}
    value={edit @range}
  />
  <p class="hint">
    "The line is the town's common swing. Drag across it to brush, or click a day."
  </p>
}
