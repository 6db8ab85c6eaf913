// The study that's saved in this browser, and the topic that's being looked at.
import storage
import extra/sortable
import ./rules/interview { Details, Topic }
import ./rules/study { Study }

// Fieldwork can't be done again, so it's kept in the area that outlasts a crash.
live saved = storage.slot("study", Study(), area: :unsent)

pub live current = @saved.value

pub var topic = Topic.money

pub live merges = @current.merges_for(@topic)
pub live listings = @current.listings(@topic)

pub fn show_topic(chosen: Topic) { @topic = chosen }

fn change(make_change: pure fn(edit Study)) { @saved.change(study => make_change(edit study)) }

pub fn start(details: Details) {
  @topic = details.topic
  change(study => study.start(details))
}

pub fn add_word(typed: Str, is_prompted: Bool) {
  change(study => study.change_open(open => open.add(typed, is_prompted)))
}

pub fn remove_word(id: Int) { change(study => study.change_open(open => open.remove(id))) }

pub fn mark_word(id: Int, is_prompted: Bool) {
  change(study => study.change_open(open => open.mark(id, is_prompted)))
}

pub fn move_word(move: sortable.Move<Int>) {
  change(study => study.change_open(open => move.apply(edit open.entries, entry => entry.id)))
}

pub fn set_details(details: Details) {
  @topic = details.topic
  change(study => study.change_open(open => open.details = details))
}

pub fn finish() { change(study => study.finish()) }

pub fn discard() { change(study => study.discard()) }
