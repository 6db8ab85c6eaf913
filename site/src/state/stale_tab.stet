// A tab that was asleep may not have heard of another's save yet.
import widgets/toasts
import ../rules/study { Study }
import ./choice
import ./notebook
import ./unreadable

// Reads the study that's showing again, and returns it.
pub fn catch_up() -> ignorable Study {
  if choice.is_sample { notebook.read_sample_again() }
  unreadable.read_again()
  notebook.current
}

// It counts work that this tab hadn't seen, whichever study is showing.
pub fn has_own_work() -> Bool {
  unreadable.read_again()
  not notebook.is_own_empty()
}

// What was asked of the study on the screen could damage any other, whose pad may have another
// volunteer's words. So a tab that was behind catches up, says what it left undone, and returns
// true. It's also behind if the caller says that what was asked about is no longer as it was seen.
internal fn refuse_if_behind(label: Str, is_as_seen: Bool = true) -> Bool {
  shown = copy notebook.current
  if is_as_seen and catch_up() == shown { return false }
  toasts.show(
    "Another tab had changed the study, so this one caught up instead of {label}.",
    kind: :warning,
    duration: 10s,
  )
  true
}
