// The study's rules about one interview, proved for every list of mentions.
import ./recall {
  Mention, full_points, is_heard, is_volunteered, named_at, salience, share, words_after,
  words_before,
}

// Wherever a prompt is put, no word scores more than it would have without it.
pub proof fn a_prompt_raises_nothing(start: [Mention], prompt: Mention, end: [Mention], word: Str) {
  require prompt.is_prompted
  claim salience(start + [prompt] + end, word) <= salience(start + end, word)

  counts_with_prompt(start, prompt, end, word)
  no_better_scores_no_more(start + [prompt] + end, start + end, word)
}

// Marking any of an interview's mentions as prompted raises no word's score.
pub proof fn marking_raises_nothing(marked: [Mention], plain: [Mention], word: Str) {
  require has_more_marks(marked, plain)
  claim salience(marked, word) <= salience(plain, word)

  counts_with_marks(marked, plain, word)
  no_better_scores_no_more(marked, plain, word)
}

// A word that the interviewer brought up scores nothing, even if the volunteer says it afterward.
pub proof fn a_prompted_word_scores_nothing(start: [Mention], prompt: Mention, end: [Mention]) {
  require prompt.is_prompted and not is_heard(start, prompt.word)
  claim not is_volunteered(start + [prompt] + end, prompt.word)
  claim salience(start + [prompt] + end, prompt.word) == 0

  if end.size > 0 {
    a_prompted_word_scores_nothing(start, prompt, end[..end.size - 1])
  }
}

// Only a word's earliest mention counts. A later one changes no word's score or position.
pub proof fn a_repeat_changes_nothing(
  start: [Mention],
  repeat: Mention,
  end: [Mention],
  word: Str,
) {
  require is_heard(start, repeat.word)

  spec repeated = start + [repeat] + end
  claim is_volunteered(repeated, word) == is_volunteered(start + end, word)
  claim words_before(repeated, word) == words_before(start + end, word)
  claim words_after(repeated, word) == words_after(start + end, word)
  claim salience(repeated, word) == salience(start + end, word)

  if end.size > 0 {
    a_repeat_changes_nothing(start, repeat, end[..end.size - 1], word)
  }
}

// A word is "said first" just if the interview opens with the volunteer saying it.
pub proof fn only_the_opening_word_is_first(mentions: [Mention], word: Str) {
  claim (words_before(mentions, word) == 0) == (mentions.is_empty() or mentions[0].word == word)
  claim (named_at(mentions, word) == 1)
    == (mentions.size > 0 and mentions[0].word == word and not mentions[0].is_prompted)

  if mentions.size > 0 {
    only_the_opening_word_is_first(mentions[..mentions.size - 1], word)
  }
}

spec fn has_more_marks(marked: [Mention], plain: [Mention]) -> Bool {
  marked.size == plain.size and every at in 0..plain.size {
    marked[at].word == plain[at].word and (marked[at].is_prompted or not plain[at].is_prompted)
  }
}

spec fn is_placed_no_better(changed: [Mention], plain: [Mention], word: Str) -> Bool {
  not is_volunteered(changed, word)
    or (is_volunteered(plain, word)
      and words_before(changed, word) >= words_before(plain, word)
      and words_after(changed, word) <= words_after(plain, word))
}

proof fn no_better_scores_no_more(changed: [Mention], plain: [Mention], word: Str) {
  require is_placed_no_better(changed, plain, word)
  claim salience(changed, word) <= salience(plain, word)

  if is_volunteered(changed, word) {
    share_falls(
      words_before(changed, word),
      words_after(changed, word),
      words_before(plain, word),
      words_after(plain, word),
    )
  }
}

proof fn share_falls(more_before: Int, fewer_after: Int, before: Int, after: Int) {
  require 0 <= before <= more_before and 0 <= fewer_after <= after
  claim share(more_before, fewer_after) <= share(before, after)
}

proof fn counts_with_prompt(start: [Mention], prompt: Mention, end: [Mention], word: Str) {
  require prompt.is_prompted

  spec prompted = start + [prompt] + end
  spec plain = start + end
  claim is_placed_no_better(prompted, plain, word)

  // The prompt is one word ahead until the volunteer says its word too.
  claim if not is_heard(prompted, word) {
    words_before(prompted, word)
      == words_before(plain, word) + (if is_heard(plain, prompt.word) { 0 } else { 1 })
  }

  if end.size > 0 { counts_with_prompt(start, prompt, end[..end.size - 1], word) }
}

proof fn counts_with_marks(marked: [Mention], plain: [Mention], word: Str) {
  require has_more_marks(marked, plain)
  claim if is_volunteered(marked, word) { is_volunteered(plain, word) }
  claim words_before(marked, word) == words_before(plain, word)
  claim words_after(marked, word) <= words_after(plain, word)

  if plain.size > 0 {
    counts_with_marks(marked[..marked.size - 1], plain[..plain.size - 1], word)
  }
}
