// The chosen meter's voltage, laid over that of its recorded group and then that of the rival.
import ../rules/matching { trusted_fit }
import ../rules/plan { transformer_name }
import ../rules/series { Series }
import ../rules/week { time_label }
import ../rules/wiggles { group_line }
import ../rules/witnesses { homes_on, peers_of }
import ../state/brush
import ../state/cursor
import ../state/desk
import ../state/focus
import ./plot { Plot, TimeAxis }
import ./shapes { Scale, broken_line, scale_around }
import ./wording { fit_text, hundredths }

pub view Traces() {
  var is_raw = false

  live lines = if @is_raw { desk.readings.volts } else { desk.wiggle_lines }
  live own = @lines[focus.meter]
  live peers = group_line(@lines, peers_of(focus.meter, desk.current, brush.streets))
  live rival = group_line(@lines, homes_on(focus.rival, desk.current, brush.streets))
  live drawn = [@own, @peers, @rival].flat_map(line => brush.slots.filter_map(slot => line[slot]))

  // Wiggles are mirrored to put zero in the middle of their axis.
  live scale = scale_around(if @is_raw { @drawn } else { @drawn + @drawn.map(it => -it) }, 100)

  // A plot that's taken from under the pointer never hears it leave, so the panel listens too.
  <section
    class="panel traces"
    aria-labelledby="traces-title"
    on.pointerleave={cursor.point_at(none)}
  >
    <header>
      <h2 id="traces-title">"Voltage"</h2>
      <p>
        if @is_raw {
          "Everything looks alike, so matches never use this."
        } else {
          "With the town's common swing removed."
        }
      </p>
      <div class="segmented" role="group" aria-label="Voltage to show">
        <button class="small" aria-pressed={not @is_raw} on.click={@is_raw = false}>
          "Wiggle"
        </button>
        <button class="small" aria-pressed={@is_raw} on.click={@is_raw = true}>"Raw"</button>
      </div>
    </header>
    if @drawn.is_empty() {
      <p class="empty" role="status">{why_empty()}</p>
    } else {
      <div class="lane recorded">
        <Lane
          name="Rest of {transformer_name(focus.recorded)}, as recorded"
          own={@own}
          group={@peers}
          scale={@scale}
        />
      </div>
      <div class="lane rival">
        <Lane
          name="Homes on {transformer_name(focus.rival)}"
          own={@own}
          group={@rival}
          scale={@scale}
        />
        <TimeAxis span={brush.span}/>
      </div>
    }
  </section>
}

fn why_empty() -> Text {
  if not brush.slots.is_empty() {
    return "Neither this home nor either group has a reading under this brush. Brush more hours or streets."
  }

  (part, span) = (brush.day_part, brush.span)
  "No half-hours are brushed, because {part.label} ({part.hours}) leaves out all of {time_label(span.start)} to {time_label(span.end)}. Choose All day, or brush more hours."
}

view Lane(name: Str, own: Series, group: Series, scale: Scale) {
  <div class="caption">
    <span class="meter"><i></i>"This home"</span>
    <span class="group-name"><i></i>{name}</span>
    if cursor.slot is some(slot) {
      <span class="readout">"{time_label(slot)}: {volts(own[slot])} vs {volts(group[slot])}"</span>
    } else {
      <strong class="readout">"fit {fit_text(trusted_fit(own, group, brush.slots))}"</strong>
    }
  </div>
  <Plot
    label="This home's voltage, against: {name}"
    span={brush.span}
    scale={scale}
    unit="V"
    unit_size={100}
  >
    <path class="trace group" d={broken_line(group, brush.slots)}/>
    <path class="trace meter" d={broken_line(own, brush.slots)}/>
  </Plot>
}

fn volts(reading: Int?) -> Text { reading.map(it => "{hundredths(it)} V") else "no reading" }
