// The study that's saved in this browser, and the topic that's being looked at.
import storage
import extra/sortable
import extra/undo
import ./rules/interview { Details, Entry, Interview, Topic }
import ./rules/sample { sample_study }
import ./rules/study { KeptApart, Study }

// Fieldwork can't be done again, so it's kept in the area that outlasts a crash.
live own = storage.slot("study", Study(), area: :unsent, on.outside_change: forget_steps())

// The sample has a slot to itself, so that made-up interviews never mix with real ones.
live sample =
  storage.slot("sample", sample_study(), area: :unsent, on.outside_change: forget_steps())

live shows_sample =
  storage.slot("shows-sample", true, area: :unsent, on.outside_change: forget_steps())

pub live is_sample = @shows_sample.value
pub live current = if @is_sample { @sample.value } else { @own.value }
pub live has_own_work = @own.value != Study()
pub live is_own_unreadable = @own.is_unreadable

// Whether the study that's showing has changes that the browser refused to save.
pub live is_unsaved = if @is_sample { @sample.has_failed } else { @own.has_failed }

pub var topic = @current.latest_topic()

pub live merges = @current.merges_for(@topic)
pub live interviews = @current.interviews_about(@topic)
pub live listings = @current.listings(@topic)
pub live proposals = @current.proposals(@topic)

// The study as one change left it. `label` names that change, as in "adding doh".
data Step { study: Study, label: Text }

var history = undo.History<Step>.new(max_steps: 50)
var latest_label = ""

pub live can_undo = @history.can_undo()
pub live can_redo = @history.can_redo()

pub fn show_topic(chosen: Topic) { @topic = chosen }

pub fn show_sample(is_wanted: Bool) {
  @shows_sample.set(is_wanted)
  forget_steps()
}

// A step is a whole study, so going back to one would erase another tab's work, or the other study.
fn forget_steps() { @history.clear() }

fn save(make_change: pure fn(edit Study)) {
  if @is_sample { @sample.change(make_change) } else { @own.change(make_change) }
}

// A tab that was asleep may not have heard of another's save yet.
fn catch_up() {
  if @is_sample { @sample.read_again() } else { @own.read_again() }
}

// Another tab may have moved on since an interview was drawn, or asked about.
pub fn is_on_pad(seen: Interview) -> Bool {
  catch_up()
  @current.open == seen
}

pub fn is_on_record(seen: Interview) -> Bool {
  catch_up()
  @current.find(seen.number) == seen
}

fn latest_step() -> Step {
  catch_up()
  Step { study: @current, label: @latest_label }
}

fn change(label: Str, make_change: pure fn(edit Study)) {
  before = latest_step()
  save(make_change)
  if @current != before.study {
    @history.record(before)
    @latest_label = label
  }
}

fn change_open(label: Str, make_change: pure fn(edit Interview)) {
  change(label, study => study.change_open(make_change))
}

// An entry's id could be another word's on any pad but the one that was drawn.
fn change_entry(label: Str, make_change: pure fn(edit Interview)) {
  seen = copy (@current.open else return)
  if is_on_pad(seen) { change_open(label, make_change) }
}

// Returns the label of the change that was undone.
pub fn step_back() -> Text? {
  var step = latest_step()
  if not @history.undo(edit step) { return none }
  save(study => study = copy step.study)
  replace(edit @latest_label, step.label)
}

// Returns the label of the change that was made again.
pub fn step_forward() -> Text? {
  var step = latest_step()
  if not @history.redo(edit step) { return none }
  save(study => study = copy step.study)
  @latest_label = step.label
  step.label
}

pub fn start(details: Details) {
  @topic = details.topic
  change("starting the interview", study => study.start(details))
}

pub fn add_word(typed: Str, is_prompted: Bool) {
  change_open("adding {typed}", open => open.add(typed, is_prompted))
}

pub fn remove_word(entry: Entry) {
  change_entry("removing {entry.spelling}", open => open.remove(entry.id))
}

pub fn toggle_prompted(entry: Entry) {
  change_entry(
    "changing the mark on {entry.spelling}",
    open => open.mark(entry.id, not entry.is_prompted),
  )
}

pub fn move_word(move: sortable.Move<Int>) {
  change_entry("moving a word", open => open.move(move))
}

pub fn set_details(details: Details) {
  @topic = details.topic
  change_open("changing the details", open => open.details = details)
}

pub fn finish() {
  @topic = @current.latest_topic()
  change("saving the interview", study => study.finish())
}

pub fn discard() { change("clearing the pad", study => study.discard()) }

pub fn reopen(number: Int) {
  change("reopening interview {number}", study => study.reopen(number))
}

pub fn delete(number: Int) {
  change("deleting interview {number}", study => study.delete(number))
}

// A backup always goes into one's own study, even if the sample is showing.
pub fn restore(backup: Study) {
  if @is_sample { show_sample(false) }
  change("restoring the backup", study => study = copy backup)
}

pub fn merge(variant: Str, word: Str) {
  about = @topic
  change("merging {variant} into {word}", study => { study.merge(about, variant, word) })
}

pub fn unmerge(variant: Str) {
  about = @topic
  change("unmerging {variant}", study => study.unmerge(about, variant))
}

pub fn keep_apart(pair: KeptApart) {
  change(
    "keeping {pair.first} and {pair.second} apart",
    study => study.kept_apart.push_unique(pair),
  )
}

pub fn reconsider(pair: KeptApart) {
  change(
    "reconsidering {pair.first} and {pair.second}",
    study => study.kept_apart.retain(other => other != pair),
  )
}
