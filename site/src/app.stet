// The page: the town on one side, the chosen meter on the other, and the tables below.
import page
import widgets/dialog { ConfirmDialog }
import widgets/shortcuts
import widgets/toasts { ToastList }
import widgets/tooltips { Tooltips }
import ./state/brush
import ./state/desk
import ./state/focus
import ./views/ending { Ending }
import ./views/fit_chart { FitChart }
import ./views/help
import ./views/hours { Hours }
import ./views/loads { Loads }
import ./views/masthead { Masthead }
import ./views/street_map { StreetMap }
import ./views/tables { Tables }
import ./views/traces { Traces }
import ./views/verdict { Verdict }
import ./views/wording { take_back_question }

// No handler saves anything except through these, which each make one of Audit's changes.
claim never uses Storage.set except [
  desk.accept,
  desk.send_crew,
  desk.take_back,
  desk.undo,
  desk.open_new_town,
]

// The log is never thrown away without a yes.
claim before desk.open_new_town(seen) { seen.log.is_empty() or dialog.confirm returned true }

// Nor is a visit spent without one.
claim before desk.send_crew(_, _) { dialog.confirm returned true }

// Nor is a move taken back, except by Undo, and the yes has to be to a question about that row.
claim before desk.take_back(seen, at) {
  seen.log.get(at) is some(row)
    and dialog.confirm(title: take_back_question(row).title) returned true
}

// An open filter, list of choices or dialog. Tooltips and toasts are manual popovers, so they don't
// count. Inside :is, a browser skips a part that it doesn't know.
const open_list_or_dialog = `:is([popover="auto"]:popover-open, select:open, dialog[open])`

view Page() {
  var keys = shortcuts.Listener()

  // A key that's held acts once, since Undo would otherwise run through the whole audit.
  fn press(event: KeyEvent) {
    if page.exists(open_list_or_dialog) { return }
    if @keys.press(event, help.commands) is some(id) and not event.repeat { help.run(id) }
  }

  <main class="dark" class.traded={focus.has_traded_roles} on.keydown={press(event)}>
    <Masthead/>
    if desk.is_unreadable {
      <p class="alert warning" role="alert">
        "The audit that's saved in this browser can't be read, so it isn't shown. Your next change will take its place."
      </p>
    }
    <div class="workbench">
      <div class="side">
        <StreetMap/>
        <Hours/>
        <FitChart/>
      </div>
      <div class="side case">
        if brush.open_count == 0 { <Ending/> }
        <Verdict/>
        <Traces/>
        <Loads/>
      </div>
    </div>
    <Tables/>
    <ConfirmDialog/>
    <ToastList/>
    <Tooltips/>
  </main>
}
