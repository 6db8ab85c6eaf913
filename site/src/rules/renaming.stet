// Which names a word may be given, and what comes of it.
import ./interview { Topic }
import ./merges { Merge, Rename }
import ./spelling
import ./study { KeptApart, Study }

pub type Refusal = blank | question | is_taken(name: Text, word: Text) | joins(KeptApart)

pub fn Refusal.reason(self) -> Text {
  match self {
    :blank => "A name can’t be blank."
    :question => "A name can’t end in a question mark, which marks a word that you suggested."
    :is_taken(name, word) => "That name is taken, since {name} counts as {word}."
    :joins(pair) =>
      "You keep {pair.first} and {pair.second} apart. Reconsider that on Spellings first."
  }
}

// It's `merged` if the name was another word's, so that the two are now one.
pub type Outcome = unchanged | renamed | merged | refused(Refusal)

pub fn rename(edit study: Study, topic: Topic, word: Str, typed: Str) -> ignorable Outcome {
  name = spelling.key(typed)
  if name == word { return :unchanged }

  heard = spellings_heard(study, topic)
  var changed = copy study
  if is_spare(study, topic, name, heard) and study.merges_for(topic).word_for(name) != word {
    changed.unmerge(topic, name)
  }

  is_merge = words_of(changed, topic, heard).has(name)
  step = Merge { variant: word, word: name, kind: if is_merge { :both } else { :renamed } }
  wanted = Rename { name, steps: [step] }
  if refusal(changed, topic, wanted) is some(found) { return :refused(found) }
  changed.rename(topic, wanted)
  study = changed
  if is_merge { :merged } else { :renamed }
}

// Whether it's an old name that nothing relies on. Another word may take such a name, or one that
// had been given to the wrong word could never go to the right one.
fn is_spare(study: Study, topic: Topic, name: Str, heard: [Text]) -> Bool {
  var merges = copy study.merges_for(topic)
  if not merges.made.any(it => it.variant == name and it.kind == :renamed) { return false }
  merges.unmerge(name)
  heard.all(it => merges.word_for(it) != name)
    and spellings_decided(study, topic).all(it => merges.word_for(it) != name)
}

// What `rename` would say, with nothing changed.
pub fn rehearse(study: Study, topic: Topic, word: Str, typed: Str) -> Outcome {
  var trial = copy study
  rename(edit trial, topic, word, typed)
}

pub fn refusal(study: Study, topic: Topic, wanted: Rename) -> Refusal? {
  name = wanted.name
  if name.is_empty() { return :blank }

  // Typed on the pad, such a name would be read as a prompt.
  if name.ends_with("?") { return :question }

  made = study.merges_for(topic)
  owner = made.word_for(name)
  if owner != name and not wanted.steps.any(step => made.word_for(step.variant) == owner) {
    return :is_taken(name, owner)
  }

  after = made.renamed(wanted)
  pair = try study.kept_apart.first_where(
    it => it.topic == topic
      and after.word_for(it.first) == after.word_for(it.second)
      and made.word_for(it.first) != made.word_for(it.second)
  )
  :joins(study.as_named(pair))
}

// Those in the topic's interviews, and on the pad.
pub fn spellings_heard(study: Study, topic: Topic) -> List<Text> {
  var written = Set<Text>()
  for interview in study.interviews_about(topic) {
    for entry in interview.entries { written.add(entry.spelling) }
  }

  if study.open is some(open) and open.details.topic == topic {
    for entry in open.entries { written.add(entry.spelling) }
  }

  written.keys().map(it => spelling.key(it))
}

// Those in the topic's merges and kept-apart pairs.
pub fn spellings_decided(study: Study, topic: Topic) -> List<Text> {
  merges = study.merges_for(topic).made.filter(merge => merge.kind.is_merge)
  merges.flat_map(it => [it.variant, it.word])
    + study.still_apart(topic).flat_map(it => [it.first, it.second])
}

pub fn words_of(study: Study, topic: Topic, spellings: [Text]) -> Set<Text> {
  Set.of(spellings.map(it => study.merges_for(topic).word_for(it)))
}
