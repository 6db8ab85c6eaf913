// The study that's saved in this browser, and the topic that's being looked at.
import codec
import router
import storage
import extra/sortable
import widgets/toasts
import ../rules/addition { Ticked }
import ../rules/interview { Details, Entry, Interview, Topic, stamp_bytes }
import ../rules/renaming
import ../rules/sample { sample_study }
import ../rules/study { KeptApart, Study }
import ../rules/study_files { Backup, read_study }
import ./choice
import ./history { Direction }

// Fieldwork can't be done again, so it's kept in the area that outlasts a crash.
live own = storage.slot(
  "study",
  Study(),
  from_text: read_study,
  area: :unsent,
  on.outside_change: if not choice.is_sample { history.forget() },
)

// The sample has a slot to itself, so that made-up interviews never mix with real ones.
live sample = storage.slot(
  "sample",
  sample_study(),
  from_text: read_study,
  area: :unsent,
  on.outside_change: if choice.is_sample { history.forget() },
)

// An older study is converted here and in `change`. If a slot's reader did it, the slot would keep
// the old text too, which takes twice the room.
pub live current = (if choice.is_sample { @sample.value } else { @own.value }).converted()

// Whether the study that's showing has changes that the browser refused to save.
pub live is_unsaved = if choice.is_sample { @sample.has_failed } else { @own.has_failed }
pub live is_own_unsaved = @own.has_failed

task guard_unsaved_work {
  run while @is_own_unsaved

  await router.ask_before_leaving("Leave, and lose the changes that aren’t saved?")
}

// An earlier version opened a study without the fields that it didn't know, and left the whole text
// here as it saved over that. This slot is only read.
live replaced = storage.slot("study.replaced", Study(), from_text: read_study, area: :unsent)

// The text of each saved study that can't be read.
pub var unreadable = unreadable_texts()

live other_tabs = storage.watch("study", on.outside_change: read_own_again())

// The slot saves over such a text only once it has copied it to "study.unread", "study.unread.2" or
// the like. Until then, it's under the slot's own key.
fn unreadable_keys() -> List<Text> {
  Storage.keys(:unsent).filter(key => {
    if key == "study.replaced" { return @replaced.is_unreadable }
    if key != "study" { return key.starts_with("study.unread") }

    // Decoding is slow, so the slot is asked first. With unsaved changes, it has stopped reading.
    (@own.is_unreadable or @own.has_failed)
      and Storage.get(:unsent, key) is some(text)
      and read_study(text) is none
  })
}

fn unreadable_texts() -> List<Text> {
  Set.of(unreadable_keys().filter_map(key => Storage.get(:unsent, key))).keys().sorted()
}

fn read_own_again() {
  @own.read_again()
  @replaced.read_again()
  @unreadable = unreadable_texts()
}

// This goes by the text that was asked about, since another tab may have saved meanwhile.
pub fn discard_unreadable(text: Str) {
  for key in unreadable_keys().filter(key => Storage.get(:unsent, key) == text) {
    on_the_page = copy @own.value
    _ = Storage.set(:unsent, key, none)

    // The page may have interviews that there was no room to save beside the text.
    if key == "study" and on_the_page != Study() { @own.set(on_the_page) }
  }

  read_own_again()
}

pub var topic = @current.latest_topic()

pub live merges = @current.merges_for(@topic)
pub live interviews = @current.interviews_about(@topic)
pub live listings = @current.listings(@topic)
pub live proposals = @current.proposals(@topic)

pub fn show_topic(chosen: Topic) { @topic = chosen }

fn save(make_change: pure fn(edit Study)) {
  if choice.is_sample { @sample.change(make_change) } else { @own.change(make_change) }
}

// A tab that was asleep may not have heard of another's save yet, so this reads the study again.
pub fn latest() -> Study {
  if choice.is_sample { @sample.read_again() }
  read_own_again()
  @current
}

pub fn has_own_work() -> Bool {
  read_own_again()
  @own.value != Study()
}

// What was asked of the study on the screen could damage any other, whose pad may have another
// volunteer's words. So if this tab was behind, it catches up and says what it left undone.
fn is_up_to_date(label: Str) -> Bool {
  shown = copy @current
  is_as_seen(latest() == shown, label)
}

// Returns `is_same`, and if that's false, tells the interviewer why nothing was done.
fn is_as_seen(is_same: Bool, label: Str) -> Bool {
  if not is_same {
    toasts.show(
      "Another tab had changed the study, so this one caught up instead of {label}.",
      kind: :warning,
      duration: 10s,
    )
  }

  is_same
}

// Returns false if the change wasn't made, because this tab was behind.
fn change(
  label: Str,
  make_change: pure fn(edit Study),
  can_be_undone: Bool = true,
) -> ignorable Bool {
  if not is_up_to_date(label) { return false }
  before = copy @current
  save(study => {
    study = study.converted()
    make_change(edit study)
  })

  if can_be_undone and @current != before { history.record(before, label) }
  true
}

fn change_open(label: Str, make_change: pure fn(edit Interview)) -> ignorable Bool {
  change(label, study => study.change_open(make_change))
}

// Undo or Redo. Returns the label of the change that was taken back, or made again.
pub fn step(direction: Direction) -> Text? {
  if not is_up_to_date(if direction == :back { "undoing" } else { "redoing" }) { return none }
  (reached, label) = try history.step(direction, @current)
  save(study => study = reached.with_switch_of(study))
  label
}

fn new_stamp() -> Text { codec.base64(Random.bytes(stamp_bytes)) }

pub fn start(details: Details) {
  stamp = new_stamp()
  if change("starting the interview", study => study.start(details, stamp)) {
    @topic = details.topic
  }
}

pub fn add_word(typed: Str, had_question_mark: Bool = false) -> ignorable Bool {
  change("adding {typed}", study => study.add_word(typed, had_question_mark))
}

// A tab that was behind still switches, if the interview is the same, or its next prompt would
// score.
pub fn set_prompting(is_on: Bool) {
  (label, seen) = ("switching who names the words", @current.open?.origin())
  if is_as_seen(latest().open?.origin() == seen, label) {
    change(label, study => study.set_prompting(is_on), can_be_undone: false)
  }
}

pub fn remove_word(entry: Entry) {
  change_open("removing {entry.spelling}", open => open.remove(entry.id))
}

pub fn toggle_prompted(entry: Entry) {
  change_open(
    "changing the mark on {entry.spelling}",
    open => open.mark(entry.id, not entry.is_prompted),
  )
}

pub fn move_word(move: sortable.Move<Int>) { change_open("moving a word", open => open.move(move)) }

pub fn set_details(details: Details) {
  if change_open("changing the details", open => open.details = details) { @topic = details.topic }
}

// This and the next two take the interview that was asked about, since another tab may have moved
// on while the question was open.
pub fn finish(seen: Interview) -> Bool {
  label = "saving the interview"
  @topic = seen.details.topic
  is_as_seen(@current.open == seen, label) and change(label, study => study.finish())
}

pub fn discard(seen: Interview) {
  label = "clearing the pad"
  if is_as_seen(@current.open == seen, label) { change(label, study => study.discard()) }
}

pub fn delete(seen: Interview) {
  label = "deleting interview {seen.number}"
  if is_as_seen(@current.find(seen.number) == seen, label) {
    change(label, study => study.delete(seen.number))
  }
}

pub fn reopen(number: Int) -> Bool {
  change("reopening interview {number}", study => study.reopen(number))
}

// A backup goes into the study that it was made from, whichever is showing.
pub fn restore(backup: Backup) -> Bool {
  if choice.is_sample != backup.is_sample { choice.show_sample(backup.is_sample) }
  stamp = new_stamp()
  change(
    "restoring the backup",
    study => study = backup.study.restored(stamp).with_switch_of(study),
  )
}

// `seen` is the study that was previewed, since the ticks may not suit any other.
pub fn add_backup(seen: Study, backup: Study, ticked: Ticked) -> Bool {
  label = "adding the backup"
  is_as_seen(@current == seen, label)
    and change(label, study => addition.add_backup(edit study, backup, ticked))
}

pub fn merge(variant: Str, word: Str) {
  about = @topic
  change("merging {variant} into {word}", study => { study.merge(about, variant, word) })
}

pub fn unmerge(variant: Str) {
  about = @topic
  change("unmerging {variant}", study => study.unmerge(about, variant))
}

pub fn free(name: Str) {
  about = @topic
  change("freeing {name}", study => study.free(about, name))
}

// `seen` is the study that the name was tried on. In any other it might be refused, or merge words.
pub fn rename(seen: Study, word: Str, name: Str) -> Bool {
  (about, label) = (@topic, "renaming {word} to {name}")
  is_as_seen(@current == seen, label)
    and change(label, study => { renaming.rename(edit study, about, word, name) })
}

pub fn keep_apart(pair: KeptApart) {
  change("keeping {pair.first} and {pair.second} apart", study => study.keep_apart(pair))
}

pub fn reconsider(pair: KeptApart) {
  change("reconsidering {pair.first} and {pair.second}", study => study.reconsider(pair))
}
