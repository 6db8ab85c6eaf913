// The saved studies that can't be read, which are kept until the interviewer discards them.
import storage
import ../rules/study { Study }
import ../rules/study_files { read_study }
import ./notebook

// An earlier version opened a study without the fields that it didn't know, and left the whole text
// here as it saved over that. This slot is only read.
const replaced_key = "study.replaced"
live replaced = storage.slot(replaced_key, Study(), from_text: read_study, area: :unsent)

pub var texts = found_texts()

live other_tabs = storage.watch("study", on.outside_change: read_again())

// The study's slot saves over an unreadable text only once it has copied it to "study.unread",
// "study.unread.2" or the like. Until then, it's `notebook.own_unreadable_text`.
fn set_aside_keys() -> List<Text> {
  copies = Storage.keys(:unsent).filter(key => key.starts_with("study.unread"))
  if @replaced.is_unreadable { copies + [replaced_key] } else { copies }
}

fn found_texts() -> List<Text> {
  var found = Set.of(set_aside_keys().filter_map(key => Storage.get(:unsent, key)))
  if notebook.own_unreadable_text() is some(text) { found.add(text) }
  found.keys().sorted()
}

// Reads one's own study again, and whatever can't be read.
internal fn read_again() {
  notebook.read_own_again()
  @replaced.read_again()
  @texts = found_texts()
}

// This goes by the text that was asked about, since another tab may have saved meanwhile.
pub fn discard(text: Str) {
  keys = set_aside_keys().filter(key => Storage.get(:unsent, key) == text)
  if notebook.own_unreadable_text() == text { notebook.erase_own_text() }
  for key in keys { _ = Storage.set(:unsent, key, none) }
  read_again()
}
