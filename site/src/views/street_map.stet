// The street diagram. Its lights show which homes wiggle like the one that's being looked at, and a
// drag across it brushes the streets.
import icons { Icon }
import ../rules/plan { MeterId, Street, TransformerId, meters, transformers }
import ../rules/week { time_label }
import ../state/brush
import ../state/cursor
import ../state/focus
import ./map_parts { Ground, Home, Proposal, ServiceLine, Transformer }
import ./pointer { Gesture, point_under }

pub view StreetMap() {
  <section class="panel" aria-labelledby="map-title">
    <header>
      <h2 id="map-title">"Streets"</h2>
      <p class="wide-only">"Click a home or a transformer. Drag to brush streets."</p>
      <p class="narrow-only">
        "Tap a home, or a street's name to brush it. Swipe for the east side."
      </p>
      <button
        class="ghost small"
        disabled={brush.has_all_streets}
        on.click={brush.set_streets(Street.all)}
      >
        "Reset streets"
      </button>
      <button class="small replay" on.click={cursor.toggle_replay()}>
        if cursor.is_replaying {
          <Icon name={icons.square}/>"Stop"
        } else {
          <Icon name={icons.play}/>"Replay"
        }
      </button>
    </header>
    <div class="scroller">
      <div class="map">
        <Diagram/>
        for street in Street.all { <StreetSign street={street}/> }
      </div>
    </div>
    <Legend/>
  </section>
}

type Target = ground | home(MeterId) | transformer(TransformerId)

data Start { target: Target, streets: List<Street> }

view Diagram() {
  var gesture = Gesture<Start>(:map)

  // A home or a transformer hears a press just before the diagram does, and leaves its name here.
  var touched = Target.ground

  live corners = if @gesture.press is some(press) and press.dragged_to is some(now) {
    some((point_under(press.down), point_under(now)))
  } else {
    none
  }

  fn begin(event: PointerEvent) {
    target = replace(edit @touched, :ground)
    @gesture.begin(event, Start { target, streets: brush.streets })
  }

  fn follow(event: PointerEvent) {
    down = @gesture.follow(event) else return
    brush.set_streets(plan.streets_in(point_under(down), point_under(event)))
  }

  fn finish(event: PointerEvent) {
    press = @gesture.finish(event) else return
    if press.dragged_to is not none { return focus.follow_streets() }
    match press.kept.target {
      :home(meter) => focus.pick_meter(meter)
      :transformer(id) => focus.pick_rival(id)
      :ground => {}
    }
  }

  fn cancel() {
    if @gesture.cancel() is some(press) { brush.set_streets(press.kept.streets) }
  }

  <svg
    id="map"
    viewBox="0 0 {plan.width} {plan.height}"
    role="img"
    aria-label="Street diagram"
    on.pointerdown={begin(event)}
    on.pointermove={follow(event)}
    on.pointerup={finish(event)}
    on.pointercancel={cancel()}
  >
    <Ground/>
    for meter in meters { <ServiceLine meter={meter}/> }
    for move in brush.suggestions key move.meter { <Proposal move={move}/> }
    for meter in meters { <Home meter={meter} on.press={@touched = :home(meter)}/> }
    for id in transformers {
      <Transformer id={id} on.press={@touched = :transformer(id)}/>
    }
    if @corners is some((from, to)) {
      <path class="box" d="M{from.x} {from.y}H{to.x}V{to.y}H{from.x}Z"/>
    }
  </svg>
}

view StreetSign(street: Street) {
  live middle = street.middle()

  fn toggle() {
    brush.toggle_street(street)
    focus.follow_streets()
  }

  <button
    class="plain sign"
    aria-pressed={not brush.has_all_streets and brush.streets.has(street)}
    style.left="{100.0 * F64(@middle.x) / F64(plan.width)}%"
    style.top="{100.0 * F64(@middle.y) / F64(plan.height)}%"
    on.click={toggle()}
  >
    {street.label}
  </button>
}

view Legend() {
  <ul class="legend" aria-label="Key to the streets">
    if cursor.replayed is some(slot) {
      <li id="lights"><i class="key glow"></i>"Wiggle at {time_label(slot)}"</li>
      <li><i class="key dashed"></i>"No reading"</li>
    } else {
      <li id="lights"><i class="key glow"></i>"Wiggles like this home"</li>
      <li><i class="key dashed"></i>"Too few readings shared with the chosen home"</li>
    }
    <li><i class="key flagged">"!"</i>"Move suggested"</li>
    <li><i class="key doubtful">"?"</i>"In doubt"</li>
    <li><i class="key done">"✓"</i>"Done"</li>
    <li><i class="key ring"></i>"{plan.reach} m reach"</li>
  </ul>
}
