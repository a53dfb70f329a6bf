// The page: the town on one side, the chosen meter on the other, and the tables below.
import widgets/dialog { ConfirmDialog }
import widgets/toasts { ToastList }
import widgets/tooltips { Tooltips }
import ./state/brush
import ./state/desk
import ./state/focus
import ./views/ending { Ending }
import ./views/fit_chart { FitChart }
import ./views/hours { Hours }
import ./views/keys
import ./views/loads { Loads }
import ./views/masthead { Masthead }
import ./views/street_map { StreetMap }
import ./views/tables { Tables }
import ./views/traces { Traces }
import ./views/verdict { Verdict }
import ./views/wording { take_back_question }

// No handler saves anything except through these, which each make one of Audit's changes.
claim never uses Storage.set except [
  desk.accept,
  desk.send_crew,
  desk.take_back,
  desk.undo,
  desk.open_new_town,
]

// The log is never thrown away without a yes.
claim before desk.open_new_town(seen) { seen.log.is_empty() or dialog.confirm returned true }

// Nor is a visit spent without one.
claim before desk.send_crew(_, _) { dialog.confirm returned true }

// Nor is a move taken back, except by Undo, and the yes has to be to a question about that row.
claim before desk.take_back(seen, at) {
  seen.log.get(at) is some(row)
    and dialog.confirm(title: take_back_question(row).title) returned true
}

view Page() {
  <main class="dark" class.traded={focus.has_traded_roles} on.keydown={keys.press(event)}>
    <Masthead/>
    if desk.is_unreadable {
      <p class="alert warning" role="alert">
        "The audit that's saved in this browser can't be read, so it isn't shown. Your next change will take its place."
      </p>
    }
    <div class="workbench">
      <div class="side">
        <StreetMap/>
        <Hours/>
        <FitChart/>
      </div>
      <div class="side case">
        if brush.open_count == 0 { <Ending/> }
        <Verdict/>
        <Traces/>
        <Loads/>
      </div>
    </div>
    <Tables/>
    <ConfirmDialog/>
    <ToastList/>
    <Tooltips/>
  </main>
}
