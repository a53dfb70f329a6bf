// A dot for each meter, in its recorded transformer's column, at the height of its fit there.
import page
import ../rules/aim { Mark, Spot }
import ../rules/matching { Finding, good_fit }
import ../rules/plan { MeterId, meters, transformer_count, transformer_name, transformers }
import ../rules/records { members }
import ../state/brush
import ../state/desk
import ../state/focus
import ./pointer { Gesture, spot_of }
import ./wording { fit_text, hundredths, standing }

pub view FitChart() {
  live lowest = brush.findings.filter_map(finding => finding?.fit).min() else 0
  live floor = min(@lowest, -25).floor_div(25) * 25

  var gesture = Gesture<()>(:chart)

  // Where the pointer is hovering, and the home whose dot is nearest to that.
  var hover: Spot? = none
  var hovered_home: MeterId? = none

  // The dots can slide under a pointer that's at rest, so this looks again at each frame.
  task find_hovered_home {
    run while @hover is not none

    on_exit(() => @hovered_home = none)
    loop {
      @hovered_home = meter_near(@hover else return)
      _ = await Window.next_frame()
    }
  }

  fn follow(event: PointerEvent) {
    @hover = spot_of(event)
    _ = @gesture.follow(event)
  }

  // This goes by where the press began, since a browser rounds a click to a whole pixel, and nudges
  // a tap toward a button.
  fn finish(click: PointerEvent) {
    press = @gesture.finish(click) else return
    if press.dragged_to is not none or click.click_count == 0 { return }
    if meter_near(spot_of(press.down)) is some(meter) { focus.pick_meter(meter) }
  }

  <section class="panel fits" aria-labelledby="fits-title">
    <header>
      <h2 id="fits-title">"Fit with the recorded group"</h2>
      <p>"A dot for each meter. A stem leads to a better fit nearby."</p>
    </header>
    <div class="chart">
      <div class="columns-behind" aria-hidden="true">
        for id in transformers {
          <span class.recorded={id == focus.recorded} class.rival={id == focus.rival}>
            {transformer_name(id)}
          </span>
        }
      </div>
      <div
        class="field"
        role="presentation"
        style.--reach="{aim.reach}px"
        on.pointermove={follow(event)}
        on.pointerleave={@hover = none}
        on.pointerdown={@gesture.begin(event, ())}
        on.click={finish(event)}
      >
        for level in [100, good_fit, 0] {
          <div class="level" class.good={level == good_fit} style.top="{depth(level, @floor)}%">
            <span>{hundredths(level)}</span>
          </div>
        }
        <div class="level shelf" style.top="{shelf}%"><span>"No fit"</span></div>
        for meter in meters {
          if brush.findings[meter] is some(finding) {
            <Dot
              meter={meter}
              finding={finding}
              floor={@floor}
              is_hovered={meter == @hovered_home}
            />
          }
        }
      </div>
    </div>
  </section>
}

// The dots are measured as they're drawn, since one may be partway through a slide.
fn meter_near(spot: Spot) -> MeterId? {
  marks = meters.filter_map(meter => {
    box = try page.rect("#dot-{meter}")
    some(Mark { meter, middle: Spot { x: box.x + box.width / 2.0, y: box.y + box.height / 2.0 } })
  })

  aim.nearest(marks, spot)
}

// Meters that have no fit sit on a shelf below the scale, so that they aren't mistaken for zeros.
const shelf = 100.0

// How far down the chart a fit is, in percent.
fn depth(fit: Int, floor: Int) -> F64 { 86.0 * F64(100 - fit) / F64(100 - floor) }

// How far across the chart a meter is, in percent. A group's meters are spread over their column.
fn across(meter: MeterId) -> F64 {
  id = desk.current[meter]
  group = members(desk.current, id)
  within = (F64(group.count(other => other < meter)) + 1.0) / (F64(group.size) + 1.0)
  100.0 * (F64(id) + within) / F64(transformer_count)
}

view Dot(meter: MeterId, finding: Finding, floor: Int, is_hovered: Bool) {
  live left = across(meter)
  live top = finding.fit.map(fit => depth(fit, floor)) else shelf
  live label = "{plan.address(meter)}: fit {fit_text(finding.fit)}"

  if finding.verdict is :move(to) and to.fit is some(better) {
    <i
      class="stem"
      data-stem={meter}
      style.left="{@left}%"
      style.top="{depth(better, floor)}%"
      style.bottom="{100.0 - @top}%"
    ></i>
  }

  // The table of meters is the way in for a keyboard, which would otherwise stop at every dot. A
  // screen reader presses the button itself, and makes a click that has no count.
  <button
    id="dot-{meter}"
    class="plain dot"
    class.chosen={meter == focus.meter}
    class.hovered={is_hovered}
    tabindex="-1"
    aria-label={@label}
    data-tip={if is_hovered { some(@label) } else { none }}
    data-standing={standing(brush.findings[meter]).name}
    style.left="{@left}%"
    style.top="{@top}%"
    on.click={if event.click_count == 0 { focus.pick_meter(meter) }}
  ></button>
}
