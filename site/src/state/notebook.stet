// The two studies that are saved in this browser: one's own, and the sample.
import router
import storage
import ../rules/sample { sample_study }
import ../rules/study { Study }
import ../rules/study_files { read_study }
import ./choice
import ./history

const own_key = "study"

// Fieldwork can't be done again, so it's kept in the area that outlasts a crash.
live own = storage.slot(
  own_key,
  Study(),
  from_text: read_study,
  area: :unsent,
  on.outside_change: if not choice.is_sample { history.forget() },
)

// The sample has a slot to itself, so that made-up interviews never mix with real ones.
live sample = storage.slot(
  "sample",
  sample_study(),
  from_text: read_study,
  area: :unsent,
  on.outside_change: if choice.is_sample { history.forget() },
)

// An older study is converted here and in `save_change`. If a slot's reader did it, the slot would
// keep the old text too, which takes twice the room.
pub live current = (if choice.is_sample { @sample.value } else { @own.value }).converted()

// Whether the study that's showing has changes that the browser refused to save.
pub live is_unsaved = if choice.is_sample { @sample.has_failed } else { @own.has_failed }
pub live is_own_unsaved = @own.has_failed

task guard_unsaved_work {
  run while @is_own_unsaved

  await router.ask_before_leaving("Leave, and lose the changes that aren’t saved?")
}

fn save(make_change: pure fn(edit Study)) {
  if choice.is_sample { @sample.change(make_change) } else { @own.change(make_change) }
}

internal fn save_change(make_change: pure fn(edit Study)) {
  save(study => {
    study = study.converted()
    make_change(edit study)
  })
}

// For Undo and Redo, whose studies have been converted already.
internal fn save_step(reached: Study) { save(study => study = reached.with_switch_of(study)) }

internal fn read_sample_again() { @sample.read_again() }

internal fn read_own_again() { @own.read_again() }

internal fn is_own_empty() -> Bool { @own.value == Study() }

// What's stored as one's own study, if that can't be read.
internal fn own_unreadable_text() -> Text? {
  // Decoding is slow, so the slot is asked first. With unsaved changes, it has stopped reading.
  if not @own.is_unreadable and not @own.has_failed { return none }
  text = try Storage.get(:unsent, own_key)
  if read_study(text) is none { text } else { none }
}

// The page may have interviews that there was no room to save beside the text, so it saves them.
internal fn erase_own_text() {
  on_the_page = copy @own.value
  _ = Storage.set(:unsent, own_key, none)
  if on_the_page != Study() { @own.set(on_the_page) }
}
