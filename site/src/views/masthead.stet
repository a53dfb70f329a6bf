// The page's title, its running totals and its buttons.
import icons { Icon }
import ../rules/plan { transformer_name }
import ../state/brush
import ../state/desk
import ../state/focus
import ./wording { kilowatt_hours }

pub view Masthead() {
  live overloaded = desk.overloaded.map(id => transformer_name(id))

  <header>
    <hgroup>
      <h1>"Meters on the Wrong Transformer"</h1>
      <p>"Homes on one transformer flicker together. Find the ones that don't."</p>
    </hgroup>
    <dl>
      <div><dt>"Suggested"</dt><dd id="suggested" class="rival">{brush.suggestions.size}</dd></div>
      <div><dt>"Accepted"</dt><dd id="accepted">{desk.moves.size}</dd></div>
      <div>
        <dt>"Overloaded"</dt>
        <dd id="overloaded" class.overload={not @overloaded.is_empty()}>
          if @overloaded.is_empty() { "None seen" } else { {@overloaded.join(", ")} }
        </dd>
      </div>
      <div><dt>"Metered this week"</dt><dd id="total">{kilowatt_hours(desk.total_wh)}</dd></div>
    </dl>
    <div class="buttons">
      <button class="ghost small" disabled={desk.moves.is_empty()} on.click={focus.undo()}>
        <Icon name={icons.undo_2}/>"Undo"
      </button>
    </div>
  </header>
}
