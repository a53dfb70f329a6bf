// The things that are drawn on the street diagram, in the plan's own coordinates.
import ../rules/plan { MeterId, Street, TransformerId, transformer_name }
import ../rules/records { Move }
import ../state/brush
import ../state/cursor
import ../state/desk
import ../state/focus
import ./wording { standing }

pub view Ground() {
  live home = plan.meter_place(focus.meter)

  <radialGradient id="halo">
    <stop offset="0.3" stop-color="#ffc861" stop-opacity="0.45"/>
    <stop offset="1" stop-color="#ffc861" stop-opacity="0"/>
  </radialGradient>
  <rect class="canal" x={plan.width / 2 - 8} width="16" height={plan.height}/>
  for street in Street.all {
    middle = street.middle()
    <rect
      class="road"
      class.brushed={not brush.has_all_streets and brush.streets.has(street)}
      x={middle.x - 120}
      y={middle.y - 6}
      width="240"
      height="12"
    />
  }
  <circle class="reach" cx={@home.x} cy={@home.y} r={plan.reach}/>
}

// A line leaves the house toward the pole, and then bends to run along the lane.
fn wire(meter: MeterId, id: TransformerId) -> Text {
  (home, pole) = (plan.meter_place(meter), plan.transformer_place(id))
  "M{home.x} {home.y}Q{home.x} {pole.y} {pole.x} {pole.y}"
}

pub view Proposal(move: Move) {
  <path class="proposal" d={wire(move.meter, move.to)}/>
}

pub view ServiceLine(meter: MeterId) {
  live id = desk.current[meter]

  <path
    class="wire"
    class.recorded={@id == focus.recorded}
    class.rival={@id == focus.rival}
    class.chosen={meter == focus.meter}
    class.left-out={brush.findings[meter] is none}
    data-wire={meter}
    d={wire(meter, @id)}
  />
}

const house = "M-7.5 7V-2L0 -8L7.5 -2V7Z"

// From 0 to 100, or none if the readings don't say.
fn brightness(meter: MeterId) -> Int? {
  // In a replay, a wiggle of 1.5 V either way turns a light fully on or off.
  if cursor.replayed is some(slot) {
    return (50 + (try desk.wiggle_lines[meter][slot]) / 3).clamp(0, 100)
  }

  // Squaring the fit keeps a chance resemblance dark.
  fit = max(try focus.likeness[meter], 0)
  fit * fit / 100
}

pub view Home(meter: MeterId, on.press) {
  live place = plan.meter_place(meter)
  live light = brightness(meter)
  live status = standing(brush.findings[meter])

  <g
    class="home"
    class.unknown={@light is none}
    data-meter={meter}
    data-standing={@status.name}
    transform="translate({@place.x} {@place.y})"
    on.pointerdown={on.press()}
  >
    <title>
      "{plan.address(meter)}, on {transformer_name(desk.current[meter])}: {@status.label}"
    </title>
    <circle class="target" class.chosen={meter == focus.meter} r="12.5"/>
    <path class="walls" d={house}/>
    <g class="lamp" opacity="{@light else 0}%">
      <circle r="17" fill="url(#halo)"/>
      <path d={house}/>
    </g>
    <path class="door" d="M-1.5 7V2H1.5V7Z"/>
    match @status {
      :suggested => <Flag symbol="!"/>
      :too_far | :week_disagrees | :unclear => <Flag symbol="?"/>
      :settled | :confirmed => <Flag symbol="✓"/>
      else => {}
    }
  </g>
}

view Flag(symbol: Str) {
  <g class="flag" transform="translate(8 -7)">
    <circle r="4.5"/>
    <text y="2.4">{symbol}</text>
  </g>
}

pub view Transformer(id: TransformerId, on.press) {
  live place = plan.transformer_place(id)

  <g
    class="transformer"
    class.recorded={id == focus.recorded}
    class.rival={id == focus.rival}
    class.overloaded={desk.strains[id].is_overloaded()}
    data-transformer={id}
    transform="translate({@place.x} {@place.y})"
    on.pointerdown={on.press()}
  >
    <circle class="alarm" r="14"/>
    <rect x="-10" y="-6" width="20" height="12" rx="3"/>
    <text y="2.6">{transformer_name(id)}</text>
  </g>
}
