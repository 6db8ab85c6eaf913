// Each edit that the screens can make to the study. One that returns false was refused, because
// this tab was behind.
import codec
import extra/sortable
import ../rules/addition { Ticked }
import ../rules/interview { Details, Entry, Interview, stamp_bytes }
import ../rules/renaming
import ../rules/study { KeptApart, Study }
import ../rules/study_files { Backup }
import ./changes
import ./choice
import ./notebook
import ./stale_tab
import ./viewed

fn change_open(label: Str, make_change: pure fn(edit Interview)) -> ignorable Bool {
  changes.make(label, study => study.change_open(make_change))
}

fn new_stamp() -> Text { codec.base64(Random.bytes(stamp_bytes)) }

pub fn start(details: Details) {
  stamp = new_stamp()
  if changes.make("starting the interview", study => study.start(details, stamp)) {
    viewed.show_topic(details.topic)
  }
}

pub fn add_word(typed: Str, had_question_mark: Bool = false) -> ignorable Bool {
  changes.make("adding {typed}", study => study.add_word(typed, had_question_mark))
}

// A tab that was behind still switches, if the interview is the same, or its next prompt would
// score. Undo leaves the switch as it is, so a step for this would seem to do nothing.
pub fn set_prompting(is_on: Bool) {
  seen = notebook.current.open?.origin()
  changes.make_without_undo(
    "switching who names the words",
    study => study.set_prompting(is_on),
    is_as_seen: stale_tab.catch_up().open?.origin() == seen,
  )
}

pub fn remove_word(entry: Entry) {
  change_open("removing {entry.spelling}", open => open.remove(entry.id))
}

pub fn toggle_prompted(entry: Entry) {
  change_open(
    "changing the mark on {entry.spelling}",
    open => open.mark(entry.id, not entry.is_prompted),
  )
}

pub fn move_word(move: sortable.Move<Int>) { change_open("moving a word", open => open.move(move)) }

pub fn set_details(details: Details) {
  if change_open("changing the details", open => open.details = details) {
    viewed.show_topic(details.topic)
  }
}

// This and the next two take the interview that was asked about.
pub fn finish(seen: Interview) -> Bool {
  viewed.show_topic(seen.details.topic)
  changes.make(
    "saving the interview",
    study => study.finish(),
    is_as_seen: notebook.current.open == seen,
  )
}

pub fn discard(seen: Interview) {
  changes.make(
    "clearing the pad",
    study => study.discard(),
    is_as_seen: notebook.current.open == seen,
  )
}

pub fn delete(seen: Interview) {
  changes.make(
    "deleting interview {seen.number}",
    study => study.delete(seen.number),
    is_as_seen: notebook.current.find(seen.number) == seen,
  )
}

pub fn reopen(number: Int) -> Bool {
  changes.make("reopening interview {number}", study => study.reopen(number))
}

// A backup goes into the study that it was made from, whichever is showing.
pub fn restore(backup: Backup) -> Bool {
  if choice.is_sample != backup.is_sample { choice.show_sample(backup.is_sample) }
  stamp = new_stamp()
  changes.make(
    "restoring the backup",
    study => study = backup.study.restored(stamp).with_switch_of(study),
  )
}

// `seen` is the study that was previewed, since the ticks may not suit any other.
pub fn add_backup(seen: Study, backup: Study, ticked: Ticked) -> Bool {
  changes.make(
    "adding the backup",
    study => addition.add_backup(edit study, backup, ticked),
    is_as_seen: notebook.current == seen,
  )
}

pub fn merge(variant: Str, word: Str) {
  about = viewed.topic
  changes.make("merging {variant} into {word}", study => { study.merge(about, variant, word) })
}

pub fn unmerge(variant: Str) {
  about = viewed.topic
  changes.make("unmerging {variant}", study => study.unmerge(about, variant))
}

pub fn free(name: Str) {
  about = viewed.topic
  changes.make("freeing {name}", study => study.free(about, name))
}

// `seen` is the study that the name was tried on. In any other it might be refused, or merge words.
pub fn rename(seen: Study, word: Str, name: Str) -> Bool {
  about = viewed.topic
  changes.make("renaming {word} to {name}", study => {
    renaming.rename(edit study, about, word, name)
  }, is_as_seen: notebook.current == seen)
}

pub fn keep_apart(pair: KeptApart) {
  changes.make("keeping {pair.first} and {pair.second} apart", study => study.keep_apart(pair))
}

pub fn reconsider(pair: KeptApart) {
  changes.make("reconsidering {pair.first} and {pair.second}", study => study.reconsider(pair))
}
