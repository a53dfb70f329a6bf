// What the readings say about the chosen meter, and the button that accepts its move.
import icons { Icon }
import ../rules/logbook
import ../rules/matching { Comparison, Finding, Objection, clear_lead, good_fit, least_shared }
import ../rules/plan { transformer_name }
import ../state/desk
import ../state/focus
import ./changes
import ./wording { brush_text, fit_text, hundredths, standing, visits_text }

pub view Verdict() {
  live status = standing(focus.finding)
  live original = desk.original[focus.meter]

  fn accept() {
    changes.accept()
    changes.pass_keyboard_on()
  }

  <section class="panel" aria-labelledby="address">
    <header>
      <h2 id="address" tabindex="-1">{plan.address(focus.meter)}</h2>
      <span id="standing" class="standing" data-standing={@status.name}>{@status.label}</span>
      <div class="buttons">
        <button
          class="small"
          class.primary={focus.suggestion is not none}
          id="accept"
          disabled={focus.suggestion is none}
          on.click={accept()}
        >
          if focus.suggestion is some(move) {
            "Accept move to {transformer_name(move.to)}"
          } else {
            "No move to accept"
          }
        </button>
        <button
          class="small"
          id="next"
          disabled={focus.next_meter is none}
          on.click={focus.go_to_next()}
        >
          "Next" <Icon name={icons.arrow_right}/>
        </button>
      </div>
    </header>
    <p id="verdict" role="status">
      if @original != focus.recorded { "Moved from {transformer_name(@original)}. " }
      {explanation(focus.finding, transformer_name(focus.recorded))}
      if @original != focus.recorded and desk.overloaded.has(focus.recorded) {
        <strong class="overload">" {transformer_name(focus.recorded)} is now overloaded."</strong>
      }
    </p>
    <Tests/>
    <Crew/>
  </section>
}

view Crew() {
  <div class="crew">
    <button
      class="small"
      aria-describedby="visits"
      disabled={not logbook.can_visit(desk.log, focus.meter)}
      on.click={changes.send_crew()}
    >
      <Icon name={icons.hard_hat}/>"Send a crew"
    </button>
    <span id="visits">{visits_text(desk.log)}</span>
  </div>
}

fn explanation(finding: Finding?, recorded: Str) -> Text {
  found = finding else return "This home is off the brushed streets, so it isn't being compared."
  match found.verdict {
    :move(to) => "It's recorded on {recorded}, but its voltage follows the homes on {transformer_name(to.transformer)}."
    :too_far(best) => "It follows {transformer_name(best.transformer)}, but no line runs that far. Its address may be wrong."
    :fits => "It follows the other homes on {recorded}."
    :week_disagrees(objection, week_fit) => disagreement(objection, recorded, fit_text(week_fit))
    :unclear =>
      "It doesn't follow {recorded} well, and nothing else is convincing. Try other hours."
    :too_few => "It shares {found.shared.with_noun("reading", "readings")} with {recorded}'s other homes here, and a fit needs {least_shared}."
    :done(:confirmed) => "A crew found that {recorded} feeds it."
    :done(:settled(kept)) =>
      "It follows the other homes on {recorded} under the brush that moved it: {brush_text(kept)}."
  }
}

fn disagreement(objection: Objection, recorded: Str, week_fit: Str) -> Text {
  match objection {
    :fits(brushed) => "It follows {transformer_name(brushed.transformer)} here, but over the whole week it fits {recorded}, at {week_fit}."
    :move(to) => "It follows {recorded} here, but the whole week suggests {transformer_name(to)}, and gives only {week_fit} for {recorded}."
    :too_far(from) => "It follows {recorded} here, but the whole week matches {transformer_name(from)}, which is too far, and gives only {week_fit} for {recorded}."
  }
}

// The three things that a move has to pass, for the transformer that's being compared.
view Tests() {
  live comparisons = focus.finding?.comparisons else []
  live comparison = @comparisons.first_where(other => other.transformer == focus.rival)
  live rival = transformer_name(focus.rival)

  <ul class="tests" aria-label="Tests for a move to {@rival}">
    <Test
      name="{@rival} is nearby"
      is_passed={plan.is_nearby(focus.meter, focus.rival)}
      found="{plan.distance(focus.meter, focus.rival)} m"
      needed="{plan.reach} m at most"
    />
    if @comparison is some(comparison) {
      <Test
        name="Enough readings"
        is_passed={comparison.has_enough_readings()}
        found="{comparison.shared} shared"
        needed="{least_shared} at least"
      />
      <Test
        name="{@rival} fits clearly better"
        is_passed={comparison.has_enough_readings() and comparison.is_clearly_better()}
        found={both_fits(comparison)}
        needed="{hundredths(good_fit)}, {hundredths(clear_lead)} ahead"
      />
    }
  </ul>
}

fn both_fits(comparison: Comparison) -> Text {
  if not comparison.has_enough_readings() { return "Unknown" }
  "{fit_text(comparison.fit)} vs {fit_text(comparison.recorded_fit)}"
}

view Test(name: Str, is_passed: Bool, found: Str, needed: Str) {
  <li class.passed={is_passed}>
    <span class="mark" role="img" aria-label={if is_passed { "Passed" } else { "Failed" }}>
      <Icon name={if is_passed { icons.check } else { icons.x }}/>
    </span>
    <span class="name">{name}</span>
    <strong>{found}</strong>
    <small>"needs {needed}"</small>
  </li>
}
