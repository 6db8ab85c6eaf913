// The two studies that are saved in this browser: one's own, and the sample.
import router
import storage
import ../rules/sample { sample_study }
import ../rules/study { Study }
import ../rules/study_files { read_study }
import ./choice
import ./history

// Fieldwork can't be done again, so it's kept in the area that outlasts a crash.
live own = storage.slot(
  "study",
  Study(),
  from_text: read_study,
  area: :unsent,
  on.outside_change: if not choice.is_sample { history.forget() },
)

// The sample has a slot to itself, so that made-up interviews never mix with real ones.
live sample = storage.slot(
  "sample",
  sample_study(),
  from_text: read_study,
  area: :unsent,
  on.outside_change: if choice.is_sample { history.forget() },
)

// An older study is converted here and in `save_change`. If a slot's reader did it, the slot would
// keep the old text too, which takes twice the room.
pub live current = (if choice.is_sample { @sample.value } else { @own.value }).converted()

// Whether the study that's showing has changes that the browser refused to save.
pub live is_unsaved = if choice.is_sample { @sample.has_failed } else { @own.has_failed }
pub live is_own_unsaved = @own.has_failed

task guard_unsaved_work {
  run while @is_own_unsaved

  await router.ask_before_leaving("Leave, and lose the changes that aren’t saved?")
}

// An earlier version opened a study without the fields that it didn't know, and left the whole text
// here as it saved over that. This slot is only read.
live replaced = storage.slot("study.replaced", Study(), from_text: read_study, area: :unsent)

// The text of each saved study that can't be read.
pub var unreadable = unreadable_texts()

live other_tabs = storage.watch("study", on.outside_change: read_own_again())

// The slot saves over such a text only once it has copied it to "study.unread", "study.unread.2" or
// the like. Until then, it's under the slot's own key.
fn unreadable_keys() -> List<Text> {
  Storage.keys(:unsent).filter(key => {
    if key == "study.replaced" { return @replaced.is_unreadable }
    if key != "study" { return key.starts_with("study.unread") }

    // Decoding is slow, so the slot is asked first. With unsaved changes, it has stopped reading.
    (@own.is_unreadable or @own.has_failed)
      and Storage.get(:unsent, key) is some(text)
      and read_study(text) is none
  })
}

fn unreadable_texts() -> List<Text> {
  Set.of(unreadable_keys().filter_map(key => Storage.get(:unsent, key))).keys().sorted()
}

internal fn read_own_again() {
  @own.read_again()
  @replaced.read_again()
  @unreadable = unreadable_texts()
}

// This goes by the text that was asked about, since another tab may have saved meanwhile.
pub fn discard_unreadable(text: Str) {
  for key in unreadable_keys().filter(key => Storage.get(:unsent, key) == text) {
    on_the_page = copy @own.value
    _ = Storage.set(:unsent, key, none)

    // The page may have interviews that there was no room to save beside the text.
    if key == "study" and on_the_page != Study() { @own.set(on_the_page) }
  }

  read_own_again()
}

fn save(make_change: pure fn(edit Study)) {
  if choice.is_sample { @sample.change(make_change) } else { @own.change(make_change) }
}

internal fn save_change(make_change: pure fn(edit Study)) {
  save(study => {
    study = study.converted()
    make_change(edit study)
  })
}

// For Undo and Redo, whose studies have been converted already.
internal fn save_step(reached: Study) { save(study => study = reached.with_switch_of(study)) }

internal fn read_sample_again() { @sample.read_again() }

internal fn is_own_empty() -> Bool { @own.value == Study() }
