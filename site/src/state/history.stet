// The studies that Undo and Redo can go to.
import extra/undo
import ../rules/study { Study }

pub type Direction = back | forward

// The study as one change left it. `label` names that change, as in "adding doh".
data Step { study: Study, label: Text }

var steps = undo.History<Step>.new(max_steps: 50)
var latest_label = ""

pub live can_undo = @steps.can_undo()
pub live can_redo = @steps.can_redo()

internal fn record(take before: Study, label: Str) {
  @steps.record(Step { study: before, label: replace(edit @latest_label, label) })
}

// Returns the study to go to from the `present` one, and the label of the change between the two.
internal fn step(direction: Direction, present: Study) -> (Study, Text)? {
  var reached = Step { study: present, label: @latest_label }
  has_moved = if direction == :back { @steps.undo(edit reached) } else { @steps.redo(edit reached) }
  if not has_moved { return none }

  label = if direction == :back { copy @latest_label } else { copy reached.label }
  @latest_label = reached.label
  (reached.study, label)
}

// A step is a whole study, so going back to one would erase another tab's work, or the other study.
internal fn forget() { @steps.clear() }
