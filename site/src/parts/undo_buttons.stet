// Undo and Redo, for every change to the study. Each says what it did, which may be out of sight.
import icons { Icon }
import widgets/shortcuts { Command }
import widgets/toasts
import ../state/changes
import ../state/history { Direction }

live commands = [
  Command { id: Direction.back, label: "Undo", keys: "mod+z" },
  Command { id: Direction.forward, label: "Redo", keys: "mod+shift+z" },
]

var listener = shortcuts.Listener()

pub fn press(key: KeyEvent) {
  if @listener.press(key, @commands) is some(direction) { step(direction) }
}

fn step(direction: Direction) {
  label = changes.step(direction) else return
  toasts.show("{if direction == :back { "Undid" } else { "Redid" }} {label}.", duration: 2s)
}

pub view UndoButtons() {
  <div class="row">
    <button
      class="ghost icon"
      aria-label="Undo"
      data-tip="Undo"
      disabled={not history.can_undo}
      on.click={step(:back)}
    >
      <Icon name={icons.undo_2}/>
    </button>
    <button
      class="ghost icon"
      aria-label="Redo"
      data-tip="Redo"
      disabled={not history.can_redo}
      on.click={step(:forward)}
    >
      <Icon name={icons.redo_2}/>
    </button>
  </div>
}
