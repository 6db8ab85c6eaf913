// How any change reaches the saved study. It's refused if the tab was behind, and is otherwise
// saved and recorded for Undo.
import ../rules/study { Study }
import ./history { Direction }
import ./notebook
import ./stale_tab

// Returns false if it was refused. `label` names it, as in "adding doh". Another tab may move on
// while a question is open, so a change that followed one says whether its subject `is_as_seen`.
internal fn make(
  label: Str,
  make_change: pure fn(edit Study),
  is_as_seen: Bool = true,
) -> ignorable Bool {
  before = copy notebook.current
  if not make_without_undo(label, make_change, is_as_seen) { return false }
  if notebook.current != before { history.record(before, label) }
  true
}

internal fn make_without_undo(
  label: Str,
  make_change: pure fn(edit Study),
  is_as_seen: Bool,
) -> ignorable Bool {
  if stale_tab.refuse_if_behind(label, is_as_seen) { return false }
  notebook.save_change(make_change)
  true
}

// Undo or Redo. Returns the label of the change that was taken back, or made again.
pub fn step(direction: Direction) -> Text? {
  doing = if direction == :back { "undoing" } else { "redoing" }
  if stale_tab.refuse_if_behind(doing) { return none }
  (reached, label) = try history.step(direction, notebook.current)
  notebook.save_step(reached)
  label
}
