// The study that's saved in this browser, and the topic that's being looked at.
import storage
import extra/sortable
import ./rules/interview { Details, Topic }
import ./rules/sample { sample_study }
import ./rules/study { Study }

// Fieldwork can't be done again, so it's kept in the area that outlasts a crash.
live own = storage.slot("study", Study(), area: :unsent)

// The sample has a slot to itself, so that made-up interviews never mix with real ones.
live sample = storage.slot("sample", sample_study(), area: :unsent)
live shows_sample = storage.slot("shows-sample", true, area: :unsent)

pub live is_sample = @shows_sample.value
pub live current = if @is_sample { @sample.value } else { @own.value }

pub var topic = Topic.money

pub live merges = @current.merges_for(@topic)
pub live listings = @current.listings(@topic)

pub fn show_topic(chosen: Topic) { @topic = chosen }

pub fn show_sample(is_wanted: Bool) { @shows_sample.set(is_wanted) }

fn change(make_change: pure fn(edit Study)) {
  if @is_sample { @sample.change(make_change) } else { @own.change(make_change) }
}

pub fn start(details: Details) {
  @topic = details.topic
  change(study => study.start(details))
}

pub fn add_word(typed: Str, is_prompted: Bool) {
  change(study => study.change_open(open => open.add(typed, is_prompted)))
}

pub fn remove_word(id: Int) { change(study => study.change_open(open => open.remove(id))) }

pub fn mark_word(id: Int, is_prompted: Bool) {
  change(study => study.change_open(open => open.mark(id, is_prompted)))
}

pub fn move_word(move: sortable.Move<Int>) {
  change(study => study.change_open(open => move.apply(edit open.entries, entry => entry.id)))
}

pub fn set_details(details: Details) {
  @topic = details.topic
  change(study => study.change_open(open => open.details = details))
}

pub fn finish() { change(study => study.finish()) }

pub fn discard() { change(study => study.discard()) }
