// Undo and Redo, for every change to the study. Each says what it did, which may be out of sight.
import icons { Icon }
import widgets/shortcuts { Command }
import widgets/toasts
import ../notebook

type Direction = back | forward

live commands = [
  Command { id: Direction.back, label: "Undo", keys: "mod+z" },
  Command { id: Direction.forward, label: "Redo", keys: "mod+shift+z" },
]

var listener = shortcuts.Listener()

pub fn press(key: KeyEvent) {
  if @listener.press(key, @commands) is some(direction) { step(direction) }
}

fn step(direction: Direction) {
  match direction {
    :back => if notebook.step_back() is some(label) { toasts.show("Undid {label}.", duration: 2s) }
    :forward => if notebook.step_forward() is some(label) {
      toasts.show("Redid {label}.", duration: 2s)
    }
  }
}

pub view UndoButtons() {
  <div class="row">
    <button
      class="ghost icon"
      aria-label="Undo"
      data-tip="Undo"
      disabled={not notebook.can_undo}
      on.click={step(:back)}
    >
      <Icon name={icons.undo_2}/>
    </button>
    <button
      class="ghost icon"
      aria-label="Redo"
      data-tip="Redo"
      disabled={not notebook.can_redo}
      on.click={step(:forward)}
    >
      <Icon name={icons.redo_2}/>
    </button>
  </div>
}
