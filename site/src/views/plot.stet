// The frame that the charts over time share. The drawing stretches to fill it, so the labels are
// HTML, which stays the same size on any screen.
import ../rules/week { Span }
import ../state/cursor
import ./shapes { Scale, percent_along, time_ticks }

// `unit_size` is how many of the data's units make one `unit` on the axis.
pub view Plot(label: Str, span: Span, scale: Scale, unit: Str, unit_size: Int, children: view()) {
  fn follow(event: PointerEvent) { cursor.point_at(span.slot_at(event.x / event.width)) }

  <div class="plot">
    <div class="values" aria-hidden="true">
      <span>"{scale.high / unit_size} {unit}"</span>
      <span>{axis_number((scale.low + scale.high) / 2 / unit_size)}</span>
      <span>{axis_number(scale.low / unit_size)}</span>
    </div>
    <div class="area">
      <svg
        viewBox="{span.start} {-scale.high} {span.size()} {scale.high - scale.low}"
        preserveAspectRatio="none"
        role="img"
        aria-label={label}
        on.pointermove={follow(event)}
        on.pointerleave={cursor.point_at(none)}
      >
        <path class="grid" d="M{span.start} {-(scale.low + scale.high) / 2}H{span.end}"/>
        for tick in time_ticks(span) {
          <path class="grid" d="M{tick.slot} {-scale.high}V{-scale.low}"/>
        }
        children()
      </svg>
      <Playhead span={span}/>
    </div>
  </div>
}

fn axis_number(number: Int) -> Text { "{number}".replace("-", "−") }

pub view Playhead(span: Span) {
  if cursor.slot is some(slot) and span.start <= slot < span.end {
    <div class="playhead" style.left="{percent_along(span, F64(slot) + 0.5)}%"></div>
  }
}

pub view TimeAxis(span: Span) {
  <div class="times" aria-hidden="true">
    for tick in time_ticks(span) {
      <span style.left="{percent_along(span, F64(tick.slot))}%">{tick.label}</span>
    }
  </div>
}
