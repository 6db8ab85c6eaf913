// Which names a word may be given, and what comes of it.
import ./interview { Topic }
import ./merges { Merge, Rename }
import ./spelling
import ./study { KeptApart, Study }

pub type Refusal = blank | question | is_taken(name: Text, word: Text) | joins(KeptApart)

pub fn Refusal.reason(self) -> Text {
  match self {
    :blank => "A name can’t be blank."
    :question => "A name can’t end in a question mark, which marks a word that you suggested."
    :is_taken(name, word) => "That name is taken, since {name} counts as {word}."
    :joins(pair) => "You keep {pair.first} and {pair.second} apart. Reconsider that on Spellings first."
  }
}

// It's `merged` if the name was another word's, so that the two are now one.
pub type Outcome = unchanged | renamed | merged | refused(Refusal)

pub fn rename(edit study: Study, topic: Topic, word: Str, typed: Str) -> ignorable Outcome {
  name = spelling.key(typed)
  if name == word { return :unchanged }

  is_merge = words_of(study, topic, spellings_heard(study, topic)).has(name)
  step = Merge { variant: word, word: name, kind: if is_merge { :both } else { :renamed } }
  wanted = Rename { name, steps: [step] }
  if refusal(study, topic, wanted) is some(found) { return :refused(found) }
  study.rename(topic, wanted)
  if is_merge { :merged } else { :renamed }
}

// What `rename` would say, with nothing changed.
pub fn rehearse(study: Study, topic: Topic, word: Str, typed: Str) -> Outcome {
  var trial = copy study
  rename(edit trial, topic, word, typed)
}

pub fn refusal(study: Study, topic: Topic, wanted: Rename) -> Refusal? {
  name = wanted.name
  if name.is_empty() { return :blank }

  // Typed on the pad, such a name would be read as a prompt.
  if name.ends_with("?") { return :question }

  made = study.merges_for(topic)
  owner = made.word_for(name)
  if owner != name and not wanted.steps.any(step => made.word_for(step.variant) == owner) {
    return :is_taken(name, owner)
  }

  after = made.renamed(wanted)
  pair = try study.kept_apart.first_where(
    it => it.topic == topic
      and after.word_for(it.first) == after.word_for(it.second)
      and made.word_for(it.first) != made.word_for(it.second)
  )
  :joins(study.as_named(pair))
}

// Those in the topic's interviews, and on the pad.
pub fn spellings_heard(study: Study, topic: Topic) -> List<Text> {
  var written = Set<Text>()
  for interview in study.interviews_about(topic) {
    for entry in interview.entries { written.add(entry.spelling) }
  }

  if study.open is some(open) and open.details.topic == topic {
    for entry in open.entries { written.add(entry.spelling) }
  }

  written.keys().map(it => spelling.key(it))
}

pub fn words_of(study: Study, topic: Topic, spellings: [Text]) -> Set<Text> {
  Set.of(spellings.map(it => study.merges_for(topic).word_for(it)))
}
