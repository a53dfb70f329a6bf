// What the audit came to, once no home is open.
import icons { Icon }
import ../rules/plan { transformer_name }
import ../rules/records
import ../state/desk

pub view Ending() {
  live changed = records.count_changed(desk.original, desk.current)
  live overloaded = desk.overloaded.map(id => transformer_name(id))

  <p id="ending" role="status">
    <Icon name={icons.badge_check}/>
    <span>
      <strong>"Audit finished."</strong>
      " {@changed.with_noun("record", "records")} changed. "
      if @overloaded.is_empty() {
        "No overload seen."
      } else {
        "{@overloaded.join(", ")} overloaded."
      }
    </span>
  </p>
}
