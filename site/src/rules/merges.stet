// Which spellings count as one word. A merge never rewrites an interview. It's applied each time
// that one is read, so taking it out of the list undoes it exactly.
import json { Json }
import ./spelling { straightened }

pub data Merge { key variant: Text, word: Text }
pub Merge is Json

pub type Merges { pub readonly made: List<Merge> = [] }
  // Each merge joined two different words, and neither had been merged away before it.
  claim every merge in @made { merge.variant != merge.word }
  // allow(slow-guard): Merges are made by hand, so a topic has a few hundred at most.
  claim every later in 0..@made.size {
    every earlier in 0..later {
      @made[earlier].variant != @made[later].variant and @made[earlier].variant != @made[later].word
    }
  }

pub Merges is Json

pub fn Merges.new() -> Merges { Merges {} }

pub spec fn followed(made: [Merge], spelling: Str) -> Str {
  last = made.last() else return spelling
  so_far = followed(made[..made.size - 1], spelling)
  if so_far == last.variant { last.word } else { so_far }
}

// The word that a spelling counts as.
pub fn Merges.word_for(self, spelling: Str) -> Text {
  claim result == followed(@made, spelling)

  // One word is never counted under two names, and a spelling that nobody merged is left alone.
  claim not @is_variant(result)
  claim if not @is_variant(spelling) { result == spelling }

  var word: Text = spelling
  for merge in @made {
    if word == merge.variant { word = merge.word }
  }

  word
}

pub fn Merges.is_variant(self, spelling: Str) -> Bool {
  @made.any(merge => merge.variant == spelling)
}

// Counts `variant`, and whatever was merged into it, as `word`. Returns false, and does nothing,
// unless they're two words that each still stand by themselves.
pub fn Merges.merge(edit self, variant: Str, word: Str) -> Bool {
  claim result == (variant != word and not old @is_variant(variant) and not old @is_variant(word))
  claim if result {
    @made == old @made + [Merge { variant, word }]
  } else {
    identical(self, old self)
  }

  claim every spelling: Text {
    spec was = followed(old @made, spelling)
    followed(@made, spelling) == (if result and was == variant { word } else { was })
  }

  if variant == word or @is_variant(variant) or @is_variant(word) { return false }
  @made.push(Merge { variant, word })
  true
}

// Undoes the merge of `variant`, however long ago that was, and keeps every other one.
pub fn Merges.unmerge(edit self, variant: Str) {
  claim not @is_variant(variant)
  claim if not old @is_variant(variant) { identical(self, old self) }
  claim every at, merge in old @made {
    if merge.variant == variant { @made == (old @made).without(at) }
  }

  if @made.find_where(merge => merge.variant == variant) is some(at) { @made.remove(at) }
}

// Makes the same merges again, in order, with straight apostrophes. Each joins the words that its
// spellings count as by then, and is dropped if those are one word already.
pub fn Merges.with_straight_apostrophes(self) -> Merges {
  // Spellings that counted as one word still do.
  claim every a: Text {
    every b: Text {
      if followed(@made, a) == followed(@made, b) {
        followed(result.made, straightened(a)) == followed(result.made, straightened(b))
      }
    }
  }

  var again = Merges()
  for at, merge in @made {
    invariant every text: Text {
      followed(again.made, straightened(text))
        == followed(again.made, straightened(followed(@made[..at], text)))
    }

    variant = again.word_for(straightened(merge.variant))
    word = again.word_for(straightened(merge.word))
    _ = again.merge(variant, word)
  }

  again
}
