// Which names a word may be given, and what comes of it.
import ./interview { Topic }
import ./merges { Link, Rename, followed }
import ./spelling
import ./study { KeptApart, Study }

pub type Refusal = blank | question | is_taken(name: Text, word: Text) | joins(KeptApart)

pub fn Refusal.reason(self) -> Text {
  match self {
    :blank => "A name can’t be blank."
    :question => "A name can’t end in a question mark, which marks a word that you suggested."
    :is_taken(name, word) => "That name is taken, since {name} counts as {word}."
    :joins(pair) =>
      "You keep {pair.first} and {pair.second} apart. Reconsider that on Spellings first."
  }
}

// It's `merged` if the name was another word's, so that the two are now one.
pub type Outcome = unchanged | renamed | merged | refused(Refusal)

pub fn rename(edit study: Study, topic: Topic, word: Str, typed: Str) -> ignorable Outcome {
  spec wanted_name = spelling.key(typed)
  spec was = old study.merges_for(topic).links
  spec own_word = followed(was, word)
  spec is_malformed = wanted_name.is_empty() or wanted_name.ends_with("?")
  spec is_taken =
    followed(was, wanted_name) != wanted_name and followed(was, wanted_name) != own_word

  claim (result == :unchanged) == (wanted_name == word)
  claim if result is :unchanged | :refused(_) { identical(study, old study) }
  claim if is_malformed { result is :unchanged | :refused(_) }
  claim if result is :refused(_) {
    is_malformed or is_taken or has_pair_of(study, topic, own_word, wanted_name)
  }

  // The new name, the old name and all that counted as the word now count as the new name.
  claim if result is :renamed | :merged {
    followed(study.merges_for(topic).links, wanted_name) == wanted_name and every text: Text {
      if followed(was, text) == own_word {
        followed(study.merges_for(topic).links, text) == wanted_name
      }
    }
  }

  // Any other spelling counts as it did, even one that nobody has said yet.
  claim every text: Text {
    text == wanted_name
      or followed(was, text) == own_word
      or followed(study.merges_for(topic).links, text) == followed(was, text)
  }

  // A name that's in an interview never passes from another word, and a word that's in one is
  // joined only if that's reported as a merge.
  claim if is_taken and is_written(study, topic, wanted_name) { result is :refused(_) }
  claim every text: Text {
    if result == :renamed and is_written(study, topic, text) and followed(was, text) != own_word {
      followed(was, text) != wanted_name
    }
  }

  // No interview is touched, and no other topic.
  claim study.interviews == old study.interviews and study.open == old study.open
  claim every other: Topic {
    other == topic or study.merges_for(other) == old study.merges_for(other)
  }

  // A pair changes only if it has a name that passes on, so as to stay with its own word.
  claim study.kept_apart.size == old study.kept_apart.size
  claim every at, pair in old study.kept_apart {
    study.kept_apart[at] == pair
      or (pair.topic == topic
        and (pair.first == wanted_name or pair.second == wanted_name)
        and followed(was, wanted_name) != wanted_name)
  }

  name = spelling.key(typed)
  if name == word { return :unchanged }

  heard = spellings_heard(study, topic)
  var changed = copy study
  if is_spare(study, topic, name, heard) and not study.merges_for(topic).count_as_one(name, word) {
    changed.free(topic, name)
  }

  is_another_word = words_of(changed, topic, heard).has(name)
  link = Link { variant: word, word: name, kind: if is_another_word { :both } else { :renamed } }
  wanted = Rename { name, links: [link] }
  if refusal(changed, topic, wanted) is some(found) { return :refused(found) }
  changed.rename(topic, wanted)
  study = changed
  if is_another_word { :merged } else { :renamed }
}

// Whether a finished interview on the topic has this spelling.
spec fn is_written(study: Study, topic: Topic, text: Str) -> Bool {
  any interview in study.interviews {
    interview.details.topic == topic
      and any entry in interview.entries { spelling.key(entry.spelling) == text }
  }
}

// Whether a kept-apart pair's spellings count as these words.
spec fn has_pair_of(study: Study, topic: Topic, a: Str, b: Str) -> Bool {
  links = study.merges_for(topic).links
  any pair in study.kept_apart {
    spec words = [followed(links, pair.first), followed(links, pair.second)]
    pair.topic == topic and words.has(a) and words.has(b)
  }
}

// Whether it's an old name that nothing uses. Another word may take such a name, or one that
// had been given to the wrong word could never go to the right one.
fn is_spare(study: Study, topic: Topic, name: Str, heard: [Text]) -> Bool {
  study.merges_for(topic).name_after(name) is not none
    and not heard.has(name)
    and not spellings_decided(study, topic).has(name)
}

// What `rename` would say, with nothing changed.
pub fn rehearse(study: Study, topic: Topic, word: Str, typed: Str) -> Outcome {
  var trial = copy study
  rename(edit trial, topic, word, typed)
}

pub fn refusal(study: Study, topic: Topic, wanted: Rename) -> Refusal? {
  name = wanted.name
  if name.is_empty() { return :blank }

  // Typed on the pad, such a name would be read as a prompt.
  if name.ends_with("?") { return :question }

  merges = study.merges_for(topic)
  owner = merges.word_for(name)
  if owner != name and not wanted.links.any(link => merges.word_for(link.variant) == owner) {
    return :is_taken(name, owner)
  }

  pair = try study.pair_joined_by(topic, merges.renamed(wanted))
  :joins(study.as_shown(pair))
}

// Those in the topic's interviews, and on the pad.
pub fn spellings_heard(study: Study, topic: Topic) -> List<Text> {
  claim every interview in study.interviews {
    every entry in interview.entries {
      interview.details.topic != topic or result.has(spelling.key(entry.spelling))
    }
  }

  var entries = study.interviews_about(topic).flat_map(interview => interview.entries)
  prove every interview in study.interviews_about(topic) {
    every entry in interview.entries { entries.has(entry) }
  }

  spec finished = entries
  if study.open is some(open) and open.details.topic == topic { entries.extend(open.entries) }
  written = Set.of(entries.map(entry => entry.spelling))
  prove every entry in finished { written.has(entry.spelling) }
  keys = written.keys().map(it => spelling.key(it))
  prove every entry in finished { keys.has(spelling.key(entry.spelling)) }
  keys
}

// Those in the topic's merges and kept-apart pairs.
pub fn spellings_decided(study: Study, topic: Topic) -> List<Text> {
  study.merges_for(topic).merged().flat_map(it => [it.variant, it.word])
    + study.still_apart(topic).flat_map(it => [it.first, it.second])
}

pub fn words_of(study: Study, topic: Topic, spellings: [Text]) -> Set<Text> {
  Set.of(spellings.map(it => study.merges_for(topic).word_for(it)))
}
