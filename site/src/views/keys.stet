// Keyboard shortcuts. No single key makes a decision, since a stray press would change a bill.
import widgets/dialog
import widgets/shortcuts { Command }
import ../place
import ../work

type Shortcut = next_case | previous_case | undo | redo | help

const commands: List<Command<Shortcut>> = [
  Command { id: Shortcut.next_case, label: "Next case", keys: "j" },
  Command { id: Shortcut.previous_case, label: "Previous case", keys: "k" },
  Command { id: Shortcut.undo, label: "Undo", keys: "mod+z" },
  Command { id: Shortcut.redo, label: "Redo", keys: "mod+shift+z" },
  Command { id: Shortcut.help, label: "Show these shortcuts", keys: "?" },
]

var listener = shortcuts.Listener()
var shows_help = false

pub fn show_help() { @shows_help = true }

pub fn press(key: KeyEvent) {
  match @listener.press(key, commands) else return {
    :next_case => place.move_by(1)
    :previous_case => place.move_by(-1)
    :undo => place.undo()
    :redo => work.step_forward()
    :help => show_help()
  }
}

pub view KeysDialog() {
  if not @shows_help { return }
  <dialog.Dialog aria-label="Shortcuts" on.close={@shows_help = false}>
    <div class="stack">
      <h2>"Keyboard shortcuts"</h2>
      <shortcuts.Sheet commands={commands}/>
      <button on.click={@shows_help = false}>"Close"</button>
    </div>
  </dialog.Dialog>
}
