// The five changes to an audit, from the button or the key to the save. Each asks any question that
// it has, calls the function of the same name in desk.stet to save, and then shows what it did.
//
// `seen` is the audit that was on the screen when the question was asked. A yes is for that audit
// alone, so desk.stet refuses the change if another has been saved since.
import widgets/dialog
import widgets/toasts
import ../state/brush
import ../state/desk
import ../state/focus
import ./wording { Question, crew_question, new_town_question, take_back_question }

// This takes no move of its own, so the only one that can be accepted is the one that's suggested
// now.
pub fn accept() {
  if focus.suggestion is none { return }
  left = focus.recorded
  row = desk.accept(focus.meter, brush.current, brush.witnesses) else return say_behind()
  focus.show_move(row.meter, left)
}

pub fn undo() {
  if not desk.can_undo { return }
  row = desk.undo() else return say_behind()
  focus.show_move(row.meter, row.to)
}

pub action take_back(at: Int) {
  skip if running

  seen = desk.audit
  if not await ask(take_back_question(seen.log[at])) { return }
  row = desk.take_back(seen, at) else return say_behind()
  focus.show_move(row.meter, row.to)
}

pub action send_crew() {
  skip if running

  (seen, meter) = (desk.audit, focus.meter)
  if not await ask(crew_question(meter, seen.log)) { return }
  left = desk.current[meter]
  if not desk.send_crew(seen, meter) {
    say_behind()
  } else if desk.current[meter] != left {
    focus.show_move(meter, left)
  }

  pass_keyboard_on()
}

pub action open_new_town() {
  skip if running

  seen = desk.audit
  if not seen.log.is_empty() and not await ask(new_town_question) { return }
  if not desk.open_new_town(seen) { return say_behind() }
  brush.clear()
  focus.clear()
}

fn ask(question: Question) -> Bool {
  await dialog.confirm(question.title, question.detail, accept: question.yes, is_destructive: true)
}

fn say_behind() {
  toasts.show(
    "Another tab has changed this audit, so nothing was done. Look again.",
    kind: :warning,
  )
}

// Accept and Send a crew are disabled by their own change, which would leave a keyboard nowhere.
pub fn pass_keyboard_on() {
  Window.focus(if focus.next_meter is none { "address" } else { "next" })
}
