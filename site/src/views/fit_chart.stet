// A dot for each meter, in its recorded transformer's column, at the height of its fit there.
import page
import ../rules/aim { Mark, Spot }
import ../rules/matching { Finding, good_fit }
import ../rules/plan { MeterId, meters, transformer_count, transformer_name, transformers }
import ../rules/records { members }
import ../state/brush
import ../state/desk
import ../state/focus
import ./wording { fit_text, hundredths, standing }

pub view FitChart() {
  live lowest = brush.findings.filter_map(finding => finding?.fit).min() else 0
  live floor = min(@lowest, -25).floor_div(25) * 25

  var pointer: Spot? = none
  var pointed: MeterId? = none
  var pressed: Spot? = none

  // The dots can slide under a pointer that's at rest, so this looks again at each frame.
  task follow_pointer {
    run while @pointer is not none

    on_exit(() => @pointed = none)
    loop {
      @pointed = meter_near(@pointer else return)
      _ = await Window.next_frame()
    }
  }

  // A press that's dragged away isn't a click.
  fn follow(event: PointerEvent) {
    spot = spot_of(event)
    @pointer = spot
    if @pressed is some(start) and start.distance_to(spot) > aim.reach { @pressed = none }
  }

  // This goes by where the press began, since a browser rounds a click to a whole pixel, and nudges
  // a tap toward a button.
  fn choose(click: PointerEvent) {
    spot = @pressed.take() else return
    if click.click_count > 0 and meter_near(spot) is some(meter) { focus.pick_meter(meter) }
  }

  <section class="panel fits" aria-labelledby="fits-title">
    <header>
      <h2 id="fits-title">"Fit with the recorded group"</h2>
      <p>"A dot for each meter. A stem leads to a better fit nearby."</p>
    </header>
    <div class="chart">
      <div class="columns-behind" aria-hidden="true">
        for id in transformers {
          <span class.recorded={id == focus.recorded} class.rival={id == focus.rival}>
            {transformer_name(id)}
          </span>
        }
      </div>
      <div
        class="field"
        role="presentation"
        on.pointermove={follow(event)}
        on.pointerleave={@pointer = none}
        on.pointerdown={@pressed = spot_of(event)}
        on.click={choose(event)}
      >
        for level in [100, good_fit, 0] {
          <div class="level" class.good={level == good_fit} style.top="{depth(level, @floor)}%">
            <span>{hundredths(level)}</span>
          </div>
        }
        <div class="level shelf" style.top="{shelf}%"><span>"No fit"</span></div>
        for meter in meters {
          if brush.findings[meter] is some(finding) {
            <Dot meter={meter} finding={finding} floor={@floor} is_pointed={meter == @pointed}/>
          }
        }
      </div>
    </div>
  </section>
}

fn spot_of(event: PointerEvent) -> Spot { Spot { x: event.client_x, y: event.client_y } }

// The dots are measured as they're drawn, since one may be partway through a slide.
fn meter_near(spot: Spot) -> MeterId? {
  marks = meters.filter_map(meter => {
    box = try page.rect("#dot-{meter}")
    some(Mark { meter, middle: Spot { x: box.x + box.width / 2.0, y: box.y + box.height / 2.0 } })
  })

  aim.nearest(marks, spot)
}

// Meters that have no fit sit on a shelf below the scale, so that they aren't mistaken for zeros.
const shelf = 100.0

// How far down the chart a fit is, in percent.
fn depth(fit: Int, floor: Int) -> F64 { 86.0 * F64(100 - fit) / F64(100 - floor) }

// How far across the chart a meter is, in percent. A group's meters are spread over their column.
fn across(meter: MeterId) -> F64 {
  id = desk.current[meter]
  group = members(desk.current, id)
  within = (F64(group.count(other => other < meter)) + 1.0) / (F64(group.size) + 1.0)
  100.0 * (F64(id) + within) / F64(transformer_count)
}

view Dot(meter: MeterId, finding: Finding, floor: Int, is_pointed: Bool) {
  live left = across(meter)
  live top = finding.fit.map(fit => depth(fit, floor)) else shelf
  live label = "{plan.address(meter)}: fit {fit_text(finding.fit)}"

  if finding.verdict is :move(to) and to.fit is some(better) {
    <i
      class="stem"
      data-stem={meter}
      style.left="{@left}%"
      style.top="{depth(better, floor)}%"
      style.bottom="{100.0 - @top}%"
    ></i>
  }

  // The table of meters is the way in for a keyboard, which would otherwise stop at every dot. A
  // screen reader presses the button itself, and makes a click that has no count.
  <button
    id="dot-{meter}"
    class="plain dot"
    class.chosen={meter == focus.meter}
    class.pointed={is_pointed}
    tabindex="-1"
    aria-label={@label}
    data-tip={if is_pointed { some(@label) } else { none }}
    data-dot={meter}
    data-standing={standing(brush.findings[meter]).name}
    style.left="{@left}%"
    style.top="{@top}%"
    on.click={if event.click_count == 0 { focus.pick_meter(meter) }}
  ></button>
}
