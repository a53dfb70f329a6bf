// The keyboard's shortcuts: which there are, when they act, and what each does.
import page
import widgets/shortcuts { Command }
import ../state/brush
import ../state/cursor
import ../state/focus
import ./changes

pub type Shortcut = next | accept | undo | replay | reset

pub const commands: List<Command<Shortcut>> = [
  Command { id: :next, label: "Next meter to look at", keys: "n" },
  Command { id: :accept, label: "Accept the suggested move", keys: "a" },
  Command { id: :undo, label: "Undo the last move", keys: "mod+z" },
  Command { id: :replay, label: "Start or stop the replay", keys: "p" },
  Command { id: :reset, label: "Reset the hours and the streets", keys: "r" },
]

// An open filter, list of choices or dialog. Tooltips and toasts are manual popovers, so they don't
// count. Inside :is, a browser skips a part that it doesn't know.
const open_list_or_dialog = `:is([popover="auto"]:popover-open, select:open, dialog[open])`

var listener = shortcuts.Listener()

// A key that's held acts once, since Undo would otherwise run through the whole audit.
pub fn press(event: KeyEvent) {
  if page.exists(open_list_or_dialog) { return }
  if @listener.press(event, commands) is some(id) and not event.repeat { run(id) }
}

fn run(shortcut: Shortcut) {
  match shortcut {
    :next => focus.go_to_next()
    :accept => changes.accept()
    :undo => changes.undo()
    :replay => cursor.toggle_replay()
    :reset => brush.clear()
  }
}
