// Taking a backup's decisions about spellings into a study, whose own decisions win.
import ./interview { Topic }
import ./merges { Link, Rename, followed }
import ./renaming { Refusal, spellings_decided, spellings_heard, words_of }
import ./study { KeptApart, Study }

pub type Decision = rename(Topic, TheirRename) | merge(Topic, Link) | keep_apart(KeptApart)

// All that they did to one word's name. `words` are those here that would take the name, and
// `joins_my_words` says whether that would merge words that are in this study's interviews.
pub data TheirRename { rename: Rename, words: List<Text>, joins_my_words: Bool }

// Why a decision is left out.
pub type Objection = joins(KeptApart) | is_one_word | refused(Refusal)

pub data Offer { key decision: Decision, objection: Objection? }

// The backup's decisions that this study doesn't have in effect already, in the order to make them.
pub fn offered(study: Study, backup: Study) -> List<Decision> {
  var renames = List<Decision>(), merges = List<Decision>(), pairs = List<Decision>()
  for topic in Topic.all {
    for theirs in renames_offered(study, backup, topic) { renames.push(:rename(topic, theirs)) }
    mine = study.merges_for(topic)
    for link in backup.merges_for(topic).links {
      if not link.kind.is_rename and not mine.count_as_one(link.variant, link.word) {
        merges.push(:merge(topic, link))
      }
    }

    ruled = study.pairs_counted(topic)
    for pair in backup.still_apart(topic) {
      if not ruled.has(study.as_counted(pair)) { pairs.push(:keep_apart(pair)) }
    }
  }

  // Their merges and pairs may go by the new names.
  renames + merges + pairs
}

fn renames_offered(study: Study, backup: Study, topic: Topic) -> List<TheirRename> {
  (mine, theirs) = (study.merges_for(topic), backup.merges_for(topic))
  by_name = theirs.links.filter(it => it.kind.is_rename).group_by(it => theirs.name_for(it.variant))
  if by_name.is_empty() { return [] }

  my_spellings = spellings_heard(study, topic)
  their_spellings = spellings_heard(backup, topic) + spellings_decided(backup, topic)

  // These are words as they count in this study, whoever wrote them.
  words_i_heard = words_of(study, topic, my_spellings)
  words_either_has = words_of(study, topic, my_spellings + their_spellings)

  var found = List<TheirRename>()
  for name, links in by_name {
    names_to_replace = links
      .map(link => link.variant)
      .filter(it => words_either_has.has(mine.word_for(it)) and mine.word_for(it) != name)

    // Either of us may have merged the word into another since.
    is_in_effect = names_to_replace.all(
      it => mine.name_for(it) == name or mine.word_for(it) == theirs.word_for(name)
    )
    if is_in_effect { continue }

    words = words_of(study, topic, names_to_replace).keys()
    joined = words_of(study, topic, names_to_replace + [name])
    joins_my_words = joined.count(word => words_i_heard.has(word)) > 1
    links_here = links.map(link => if joins_my_words { Link { ..link, kind: :both } } else { link })
    found.push(TheirRename { rename: Rename { name, links: links_here }, words, joins_my_words })
  }

  found
}

// Makes the ticked ones in order. Returns them all, each with the objection that it met in its
// turn.
pub fn adopt(edit study: Study, decisions: [Decision], ticked: Set<Decision>) -> List<Offer> {
  claim has_same_interviews(old study, study) and keeps_my_decisions(old study, study)
  claim if ticked.is_empty() { study.has_same_decisions(old study) }

  var offers = List<Offer>()
  for decision in decisions {
    objection = objection_to(study, decision)
    if objection is none and ticked.has(decision) { make(edit study, decision) }
    offers.push(Offer { decision, objection })
  }

  offers
}

spec fn has_same_interviews(before: Study, after: Study) -> Bool {
  after.interviews == before.interviews
    and after.open == before.open
    and after.deleted == before.deleted
    and after.next_unused_number() == before.next_unused_number()
}

// What was one word still is, and a pair that was kept apart still is.
pub spec fn keeps_my_decisions(before: Study, after: Study) -> Bool {
  (every topic: Topic {
    every a: Text {
      every b: Text {
        if is_one_word(before, topic, a, b) { is_one_word(after, topic, a, b) }
      }
    }
  })
    and every pair in before.kept_apart {
      after.kept_apart.has(pair)
        and is_one_word(after, pair.topic, pair.first, pair.second)
          == is_one_word(before, pair.topic, pair.first, pair.second)
    }
}

spec fn is_one_word(study: Study, topic: Topic, a: Str, b: Str) -> Bool {
  followed(study.merges_for(topic).links, a) == followed(study.merges_for(topic).links, b)
}

// What `adopt` would say, with nothing changed.
pub fn rehearse(study: Study, decisions: [Decision], ticked: Set<Decision>) -> List<Offer> {
  var trial = copy study
  adopt(edit trial, decisions, ticked)
}

fn objection_to(study: Study, decision: Decision) -> Objection? {
  match decision {
    :rename(topic, theirs) => match try renaming.refusal(study, topic, theirs.rename) {
      :joins(pair) => :joins(pair)
      other => :refused(other)
    }
    :merge(topic, link) => {
      var after = copy study.merges_for(topic)
      after.join(link)
      :joins(try study.pair_joined_by(topic, after))
    }
    :keep_apart(pair) => if study.is_apart(pair) { none } else { :is_one_word }
  }
}

fn make(edit study: Study, decision: Decision) {
  proved require objection_to(study, decision) is none
  claim has_same_interviews(old study, study) and keeps_my_decisions(old study, study)

  match decision {
    :rename(topic, theirs) => study.rename(topic, theirs.rename)
    :merge(topic, link) => {
      variant = study.merges_for(topic).word_for(link.variant)
      word = study.merges_for(topic).word_for(link.word)
      study.merge(topic, variant, word)
    }
    :keep_apart(pair) => study.keep_apart(pair)
  }
}
