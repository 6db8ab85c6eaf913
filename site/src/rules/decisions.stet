// Taking a backup's decisions about spellings into a study, whose own decisions win.
import ./interview { Topic }
import ./merges { Merge, followed }
import ./study { KeptApart, Study }

pub type Decision = merge(Topic, Merge) | keep_apart(KeptApart)

// Why a decision is left out.
pub type Objection = joins(KeptApart) | is_one_word

pub data Offer { key decision: Decision, objection: Objection? }

// The backup's decisions that this study doesn't have in effect already, in the order to make them.
pub fn offered(study: Study, backup: Study) -> List<Decision> {
  var merges = List<Decision>(), pairs = List<Decision>()
  for topic in Topic.all {
    made = study.merges_for(topic)
    for merge in backup.merges_for(topic).made {
      if made.word_for(merge.variant) != made.word_for(merge.word) {
        merges.push(:merge(topic, merge))
      }
    }

    ruled = Set.of(study.still_apart(topic).map(pair => as_words(study, pair)))
    for pair in backup.still_apart(topic) {
      if not ruled.has(as_words(study, pair)) { pairs.push(:keep_apart(pair)) }
    }
  }

  merges + pairs
}

// Makes the ticked ones in order. Returns them all, each with the objection that it met in its
// turn.
pub fn adopt(edit study: Study, decisions: [Decision], ticked: Set<Decision>) -> List<Offer> {
  claim has_same_interviews(old study, study) and keeps_mine(old study, study)
  claim if ticked.is_empty() { study.has_same_decisions(old study) }

  var offers = List<Offer>()
  for decision in decisions {
    objection = objection_to(study, decision)
    if objection is none and ticked.has(decision) { make(edit study, decision) }
    offers.push(Offer { decision, objection })
  }

  offers
}

spec fn has_same_interviews(before: Study, after: Study) -> Bool {
  after.interviews == before.interviews
    and after.open == before.open
    and after.deleted == before.deleted
    and after.next_unused_number() == before.next_unused_number()
}

// What was one word still is, and a pair that was kept apart still is.
pub spec fn keeps_mine(before: Study, after: Study) -> Bool {
  (every topic: Topic {
    every a: Text {
      every b: Text {
        if is_one_word(before, topic, a, b) { is_one_word(after, topic, a, b) }
      }
    }
  })
    and every pair in before.kept_apart {
      after.kept_apart.has(pair)
        and is_one_word(after, pair.topic, pair.first, pair.second)
          == is_one_word(before, pair.topic, pair.first, pair.second)
    }
}

spec fn is_one_word(study: Study, topic: Topic, a: Str, b: Str) -> Bool {
  followed(study.merges_for(topic).made, a) == followed(study.merges_for(topic).made, b)
}

// What `adopt` would say, with nothing changed.
pub fn rehearse(study: Study, decisions: [Decision], ticked: Set<Decision>) -> List<Offer> {
  var trial = copy study
  adopt(edit trial, decisions, ticked)
}

fn objection_to(study: Study, decision: Decision) -> Objection? {
  match decision {
    :merge(topic, merge) => {
      joined = as_words(study, KeptApart(topic, merge.variant, merge.word))
      if joined.first == joined.second { return none }
      :joins(
        try study.kept_apart.first_where(
          pair => pair.topic == topic and as_words(study, pair) == joined
        )
      )
    }
    :keep_apart(pair) => {
      words = as_words(study, pair)
      if words.first == words.second { :is_one_word } else { none }
    }
  }
}

fn make(edit study: Study, decision: Decision) {
  proved require objection_to(study, decision) is none
  claim has_same_interviews(old study, study) and keeps_mine(old study, study)

  match decision {
    :merge(topic, merge) => {
      variant = study.merges_for(topic).word_for(merge.variant)
      word = study.merges_for(topic).word_for(merge.word)
      study.merge(topic, variant, word)
    }
    :keep_apart(pair) => study.kept_apart.push_unique(pair)
  }
}

// The words that a pair's spellings count as in this study.
fn as_words(study: Study, pair: KeptApart) -> KeptApart {
  made = study.merges_for(pair.topic)
  KeptApart(pair.topic, made.word_for(pair.first), made.word_for(pair.second))
}
