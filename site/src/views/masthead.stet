// The page's title, its running totals and its buttons.
import icons { Icon }
import ../rules/plan { transformer_name }
import ../state/brush
import ../state/desk
import ./answers { Answers }
import ./changes
import ./help { Help }
import ./wording { energy }

pub view Masthead() {
  live overloaded = desk.overloaded.map(id => transformer_name(id))

  <header>
    <hgroup>
      <h1>"Meters on the Wrong Transformer"</h1>
      <p>"Homes on one transformer flicker together. Find the ones that don't."</p>
    </hgroup>
    <dl>
      <div><dt>"Open"</dt><dd id="open">{brush.open_count}</dd></div>
      <div>
        <dt>"Suggested"</dt><dd id="suggested" class="suggested">{brush.suggestions.size}</dd>
      </div>
      <div>
        <dt>"Accepted"</dt><dd id="accepted">{desk.log.count(row => row.basis is not :visit)}</dd>
      </div>
      <div>
        <dt>"Overloaded"</dt>
        <dd id="overloaded" class.overload={not @overloaded.is_empty()}>
          if @overloaded.is_empty() { "None seen" } else { {@overloaded.join(", ")} }
        </dd>
      </div>
      <div><dt>"Used this week"</dt><dd id="total">{energy(desk.total)}</dd></div>
    </dl>
    <Buttons/>
  </header>
}

view Buttons() {
  var shows_answers = false
  var shows_help = false

  <div class="buttons">
    <button class="ghost small" disabled={not desk.can_undo} on.click={changes.undo()}>
      <Icon name={icons.undo_2}/>"Undo"
    </button>
    <button class="ghost small" on.click={changes.open_new_town()}>
      <Icon name={icons.dices}/>"New town"
    </button>
    <button class="small" on.click={@shows_answers = true}>
      <Icon name={icons.eye}/>"Show answers"
    </button>
    <button
      class="ghost small icon"
      aria-label="How it works"
      data-tip="How it works"
      on.click={@shows_help = true}
    >
      <Icon name={icons.info}/>
    </button>
  </div>
  if @shows_help { <Help on.close={@shows_help = false}/> }
  if @shows_answers { <Answers on.close={@shows_answers = false}/> }
}
