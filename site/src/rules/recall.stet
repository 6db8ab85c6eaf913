// What one interview says about how readily a word comes to mind. recall_laws.stet proves the
// study's rules from the definitions here.

// The points for the word that's said first. Every length up to 22 divides this, so lists of a
// usual length are scored with no rounding.
pub const full_points = 232_792_560

// One thing that was said, after its spelling has been merged into a word.
pub data Mention { word: Text, is_prompted: Bool = false }

pub spec fn is_heard(mentions: [Mention], word: Str) -> Bool {
  any mention in mentions { mention.word == word }
}

// Whether the word's earliest mention was the volunteer's own.
pub spec fn is_volunteered(mentions: [Mention], word: Str) -> Bool {
  claim if result { is_heard(mentions, word) }
  claim if result {
    any mention in mentions { mention.word == word and not mention.is_prompted }
  }

  last = mentions.last() else return false
  rest = mentions[..mentions.size - 1]
  if is_heard(rest, word) {
    is_volunteered(rest, word)
  } else {
    last.word == word and not last.is_prompted
  }
}

// How many different words came up before this one, whoever said them.
pub spec fn words_before(mentions: [Mention], word: Str) -> Int {
  claim 0 <= result <= mentions.size

  last = mentions.last() else return 0
  rest = mentions[..mentions.size - 1]
  counts = not is_heard(rest, word) and last.word != word and not is_heard(rest, last.word)
  words_before(rest, word) + (if counts { 1 } else { 0 })
}

// How many different words the volunteer thought of after this one.
pub spec fn words_after(mentions: [Mention], word: Str) -> Int {
  claim if not is_heard(mentions, word) { result == 0 }
  claim 0 <= result <= mentions.size

  last = mentions.last() else return 0
  rest = mentions[..mentions.size - 1]
  counts = is_heard(rest, word) and not last.is_prompted and not is_heard(rest, last.word)
  words_after(rest, word) + (if counts { 1 } else { 0 })
}

pub spec fn share(before: Int, after: Int) -> Int {
  require before >= 0 and after >= 0

  full_points * (after + 1) / (before + after + 1)
}

// This is Smith's salience, (length - position + 1) / length. A prompt that came before the word
// holds its position, and one that came after it doesn't lengthen the list, so neither can help it.
pub spec fn salience(mentions: [Mention], word: Str) -> Int {
  if not is_volunteered(mentions, word) { return 0 }
  share(words_before(mentions, word), words_after(mentions, word))
}

// The word's position, counting from 1, or 0 if the volunteer didn't think of it.
pub spec fn named_at(mentions: [Mention], word: Str) -> Int {
  if is_volunteered(mentions, word) { words_before(mentions, word) + 1 } else { 0 }
}

// Where a word came in one interview, counting from 1, and what it earned there.
pub data Recall { position: Int, points: Int }

// Returns none if the word never came up, or if the interviewer brought it up.
pub fn recall_of(mentions: [Mention], word: Str) -> Recall? {
  claim (result is not none) == is_volunteered(mentions, word)
  claim (result?.points else 0) == salience(mentions, word)
  claim if result is some(found) {
    found.position == words_before(mentions, word) + 1 and 0 <= found.points <= full_points
  }

  if not has_word(mentions, word) { return none }

  var before = 0, after = 0, is_found = false, is_prompted = false
  for at, mention in mentions {
    // Each variable holds its definition above, for the mentions that have been read.
    invariant before == words_before(mentions[..at], word)
    invariant after == words_after(mentions[..at], word)
    invariant is_found == is_heard(mentions[..at], word)
    invariant is_volunteered(mentions[..at], word) == (is_found and not is_prompted)

    if has_word(mentions[..at], mention.word) { continue }
    if mention.word == word {
      (is_found, is_prompted) = (true, mention.is_prompted)
    } else if not is_found {
      before += 1
    } else if not mention.is_prompted {
      after += 1
    }
  }

  if is_prompted { return none }
  Recall { position: before + 1, points: full_points * (after + 1) / (before + after + 1) }
}

pub fn has_word(mentions: [Mention], word: Str) -> Bool {
  claim result == is_heard(mentions, word)

  mentions.any(mention => mention.word == word)
}

// Turns the points from some interviews into a score from 0 to 1.
pub fn average_score(points: Int, interviews: Int) -> F64 {
  if interviews == 0 { 0.0 } else { F64(points) / (F64(full_points) * F64(interviews)) }
}
