// The rules about prompts and repeats, from an edit on the pad to the ranking that's shown. They
// hold in any study, whatever its merges, for every topic and every choice of neighborhood.
//
// A claim can't make an edit, so each law is a function that makes the page's own calls, and claims
// something of the outcome. The page never runs these.
import ./interview { Entry, Interview, Topic }
import ./merges { followed }
import ./ranking { Listing, Standing, narrowed_to, rank }
import ./ranking_laws { counts_the_same, differ_only_by, ranks_no_higher, scores_no_more }
import ./recall { Mention, is_heard, is_volunteered, named_at, salience }
import ./recall_laws
import ./renaming
import ./spelling
import ./study { Study, first_written }

// What the Words screen ranks once the pad has been finished, with an edit and without it.
pub data Rankings { changed: List<Standing>, plain: List<Standing> }

// Adding a prompt raises no word's score. Adding a word that has already come up, in any of its
// merged spellings, leaves the whole ranking as it was.
pub fn adding(study: Study, typed: Str, is_prompted: Bool, topic: Topic, place: Str) -> Rankings {
  claim if is_prompted { ranks_no_higher(result.changed, result.plain) }
  claim if is_among(study, on_pad(study), spelling.tidy(typed)) { result.changed == result.plain }

  var changed = copy study
  changed.change_open(open => open.add(typed, is_prompted))
  (now, was) = (said(changed), said(study))
  if now != was {
    prove now.size == was.size + 1 and now[was.size].is_prompted == is_prompted
    prove if is_among(study, on_pad(study), spelling.tidy(typed)) {
      is_heard(now[..was.size], now[was.size].word)
    }

    proof one_more_mention(now, was, was.size)
  }

  rank_both(changed, study, topic, place)
}

// Marking any entry as prompted raises no word's score.
pub fn marking(study: Study, id: Int, topic: Topic, place: Str) -> Rankings {
  claim ranks_no_higher(result.changed, result.plain)

  var changed = copy study
  changed.change_open(open => open.mark(id, true))
  (now, was) = (said(changed), said(study))
  prove every word: Text { salience(now, word) <= salience(was, word) } by {
    recall_laws.marking_raises_nothing(now, was, word)
  }

  rank_both(changed, study, topic, place)
}

// Wherever a prompt has been put or moved, no word scores more than it would without it. Wherever
// a repeat is, the ranking is the same without it.
pub fn removing(study: Study, at: Size, topic: Topic, place: Str) -> Rankings {
  require at < on_pad(study).size

  spec entry = on_pad(study)[at]
  claim if entry.is_prompted { ranks_no_higher(result.plain, result.changed) }
  claim if is_among(study, on_pad(study)[..at], entry.spelling) { result.changed == result.plain }

  id = on_pad(study)[at].id
  var changed = copy study
  changed.change_open(open => open.remove(id))
  (now, was) = (said(changed), said(study))
  prove on_pad(changed) == on_pad(study).without(at)
  prove if is_among(study, on_pad(study)[..at], entry.spelling) {
    is_heard(was[..at], was[at].word)
  }

  proof one_more_mention(was, now, at)
  reversed = rank_both(study, changed, topic, place)
  Rankings { changed: reversed.plain, plain: reversed.changed }
}

// So the laws above hold for a correction too, since their `plain` is then the ranking as it
// stands.
pub fn reopening_and_finishing(study: Study, number: Int) -> Study {
  require study.open is none
  claim identical(result, study)

  var changed = copy study
  changed.reopen(number)
  changed.finish()
  changed
}

// The interviewer can't plant a word in the results. Any that has a score, or is said to have been
// named, was written down with no mark in a finished interview on the topic.
pub fn shown(study: Study, topic: Topic, place: Str) -> List<Standing> {
  claim every row in result {
    if row.points != 0 or row.named != 0 or row.named_first != 0 {
      was_said_unprompted(study, topic, row.word)
    }
  }

  all = study.listings(topic)
  here = narrowed_to(all, place)
  prove every word: Text {
    was_said_unprompted(study, topic, word)
      or every listing in all { not is_volunteered(listing.mentions, word) }
  }

  prove every word: Text {
    was_said_unprompted(study, topic, word)
      or every listing in here { not is_volunteered(listing.mentions, word) }
  }

  rows = rank(here)
  prove every row in rows {
    was_said_unprompted(study, topic, row.word)
      or (row.points == 0 and row.named == 0 and row.named_first == 0)
  } by {
    ranking_laws.an_unnamed_word_has_nothing(here, row.word)
  }

  rows
}

// What Words ranks after a rename. The old name has no row in its topic, whichever neighborhood is
// chosen.
pub fn renamed(study: Study, topic: Topic, word: Str, typed: Str, place: Str) -> List<Standing>? {
  claim if result is some(rows) { rows.all(row => row.word != word) }

  var changed = copy study
  if renaming.rename(edit changed, topic, word, typed) is :unchanged | :refused(_) { return none }
  prove changed.merges_for(topic).word_for(word) != word
  all = changed.listings(topic)
  prove every listing in all {
    every mention in listing.mentions { mention.word != word }
  }

  here = narrowed_to(all, place)
  prove not ranking.came_up(here, word)
  rank(here)
}

pub spec fn was_said_unprompted(study: Study, topic: Topic, word: Str) -> Bool {
  links = study.merges_for(topic).links
  any interview in study.interviews {
    interview.details.topic == topic and any entry in interview.entries {
      not entry.is_prompted and followed(links, spelling.key(entry.spelling)) == word
    }
  }
}

pub fn on_pad(study: Study) -> List<Entry> { copy (study.open?.entries else []) }

// Whether one of the entries counts as the same word as `written`, in the topic that's on the pad.
pub spec fn is_among(study: Study, entries: [Entry], written: Str) -> Bool {
  open = study.open else return false
  links = study.merges_for(open.details.topic).links
  any entry in entries {
    followed(links, spelling.key(entry.spelling)) == followed(links, spelling.key(written))
  }
}

proof fn one_more_mention(longer: [Mention], shorter: [Mention], at: Int) {
  require 0 <= at < longer.size and longer.without(at) == shorter
  claim if longer[at].is_prompted { scores_no_more(longer, shorter) }
  claim if is_heard(longer[..at], longer[at].word) { counts_the_same(longer, shorter) }

  spec start = longer[..at]
  spec end = longer[at + 1..]
  if longer[at].is_prompted {
    prove every word: Text { salience(longer, word) <= salience(shorter, word) } by {
      recall_laws.a_prompt_raises_nothing(start, longer[at], end, word)
    }
  }

  if is_heard(start, longer[at].word) {
    prove every word: Text {
      named_at(longer, word) == named_at(shorter, word)
        and salience(longer, word) == salience(shorter, word)
    } by {
      recall_laws.a_repeat_changes_nothing(start, longer[at], end, word)
    }
  }
}

// What's on the pad, with its topic's merges applied.
fn said(study: Study) -> List<Mention> {
  open = study.open else return []
  open.mentions(study.merges_for(open.details.topic))
}

spec fn differ_only_in_entries(changed: Study, plain: Study) -> Bool {
  changed.interviews == plain.interviews
    and changed.has_same_decisions(plain)
    and changed.open?.number == plain.open?.number
    and changed.open?.details == plain.open?.details
}

fn rank_both(changed: Study, plain: Study, topic: Topic, place: Str) -> Rankings {
  proved require differ_only_in_entries(changed, plain)
  claim if scores_no_more(said(changed), said(plain)) {
    ranks_no_higher(result.changed, result.plain)
  }

  claim if counts_the_same(said(changed), said(plain)) { result.changed == result.plain }

  (now, was) = (said(changed), said(plain))
  (all_now, all_was) = finish_both(changed, plain, topic)
  (here_now, here_was) = (narrowed_to(all_now, place), narrowed_to(all_was, place))
  proof ranking_laws.a_place_differs_no_more(all_now, all_was, now, was, place)
  rankings = Rankings { changed: rank(here_now), plain: rank(here_was) }
  prove if scores_no_more(now, was) { ranks_no_higher(rankings.changed, rankings.plain) } by {
    ranking_laws.no_row_rises(here_now, here_was, now, was)
  }

  prove if counts_the_same(now, was) { rankings.changed == rankings.plain } by {
    ranking_laws.no_row_changes(here_now, here_was, now, was)
  }

  rankings
}

fn finish_both(changed: Study, plain: Study, topic: Topic) -> (List<Listing>, List<Listing>) {
  proved require differ_only_in_entries(changed, plain)
  claim differ_only_by(result.0, result.1, said(changed), said(plain))

  var a = copy changed, b = copy plain
  a.finish()
  b.finish()
  if changed.open is some(now) and plain.open is some(was) {
    proof a_topic_keeps_the_swap(a.interviews, b.interviews, now, was, topic)
    prove every key: Text {
      first_written(a.interviews, key) == first_written(b.interviews, key)
    }
  }

  (a.listings(topic), b.listings(topic))
}

spec fn is_swapped(
  changed: [Interview],
  plain: [Interview],
  now: Interview,
  was: Interview,
) -> Bool {
  changed.size == plain.size and every at in 0..plain.size {
    changed[at] == plain[at] or (changed[at] == now and plain[at] == was)
  }
}

proof fn a_topic_keeps_the_swap(
  changed: [Interview],
  plain: [Interview],
  now: Interview,
  was: Interview,
  topic: Topic,
) {
  require is_swapped(changed, plain, now, was) and now.details == was.details
  claim is_swapped(
    changed.filter(it => it.details.topic == topic),
    plain.filter(it => it.details.topic == topic),
    now,
    was,
  )

  if plain.size > 0 {
    a_topic_keeps_the_swap(changed[..changed.size - 1], plain[..plain.size - 1], now, was, topic)
  }
}
