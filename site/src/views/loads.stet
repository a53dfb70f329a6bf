// The load on the two transformers in question. These charts always cover the whole week and every
// street, so that a brush can't hide an overload.
import browser
import icons { Icon }
import ../rules/load { Load }
import ../rules/load_file
import ../rules/plan { TransformerId, transformer_name }
import ../rules/records { members }
import ../rules/week { all_week, slot_count, time_label, whole_week }
import ../state/cursor
import ../state/desk
import ../state/focus
import ./plot { Plot, TimeAxis }
import ./shapes { Scale, bars, broken_line, scale_around }
import ./wording { power, strain_text }

pub view Loads() {
  // They're in order of number, so that they don't change places when a meter moves between them.
  live pair = [min(focus.recorded, focus.rival), max(focus.recorded, focus.rival)]
  live scale = scale_around([0, headroom(@pair[0]), headroom(@pair[1])], 10_000)

  <section class="panel loads" aria-labelledby="loads-title">
    <header>
      <h2 id="loads-title" tabindex="-1">"Load"</h2>
      <p>"All week, going by the records."</p>
      <ul class="legend" aria-label="Key to the loads">
        <li><i class="key partial"></i>"At least: readings missing"</li>
        <li><i class="key earlier"></i>"Before your moves"</li>
      </ul>
      <button class="small" on.click={download()}>
        <Icon name={icons.download}/>"Download loads"
      </button>
    </header>
    <div class="pair">
      for id in @pair { <LoadChart id={id} scale={@scale}/> }
      <TimeAxis span={whole_week}/>
    </div>
  </section>
}

// The file is written from the same curves and ratings that the charts draw.
fn download() {
  text = load_file.text(desk.curves, desk.readings.rated_watts)
  Files.download(File([text], load_file.name(desk.town_number), type: "text/csv"))
}

// There's room above the rating, so that an overload usually appears without the axis changing.
fn headroom(id: TransformerId) -> Int {
  peak_before = original_curve(id).map(load => load.watts()).max() else 0
  max(desk.readings.rated_watts[id] + 5000, max(desk.strains[id].peak_watts, peak_before))
}

fn original_curve(id: TransformerId) -> List<Load> {
  load.curve(desk.readings.usage, desk.original, id)
}

// The watts in each half-hour that every meter reported.
fn measured(loads: [Load]) -> List<Int?> {
  loads.map(load => if load.is_complete() { some(load.watts()) } else { none })
}

view LoadChart(id: TransformerId, scale: Scale) {
  live name = transformer_name(id)
  live loads = desk.curves[id]
  live strain = desk.strains[id]
  live rating = desk.readings.rated_watts[id]
  live group = members(desk.current, id)
  live known = @loads.map(load => some(load.watts()))

  <figure id="load-{id + 1}" class={if id == focus.recorded { "recorded" } else { "rival" }}>
    <figcaption>
      <strong>{@name}</strong>
      <span class="count">{@group.size.with_noun("meter", "meters")}</span>
      <span class="rated"><i></i>"Rated {@rating / 1000} kW"</span>
      <span class="figures">
        if cursor.slot is some(slot) {
          "{time_label(slot)}: {power(@loads[slot].watts(), @loads[slot].is_complete())}"
        } else {
          "Peak {power(@strain.peak_watts, @strain.is_complete())}"
        }
      </span>
      <span class="strain" class.overload={@strain.is_overloaded()} role="status">
        {strain_text(@strain)}
      </span>
    </figcaption>
    <Plot label="Load on {@name}" span={whole_week} scale={scale} unit="kW" unit_size={1000}>
      <path class="partial" d={bars(@known, 0)}/>
      <path class="measured" d={bars(measured(@loads), 0)}/>
      <path class="excess" d={bars(@known, @rating)}/>
      if @group != members(desk.original, id) {
        <path class="earlier" d={broken_line(measured(original_curve(id)), all_week)}/>
      }
      <path class="rating" d="M0 {-@rating}H{slot_count}"/>
    </Plot>
  </figure>
}
