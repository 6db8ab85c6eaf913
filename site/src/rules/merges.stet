// Which spellings count as one word. A merge never rewrites an interview. It's applied each time
// that one is read, so taking it out of the list undoes it exactly. A rename is kept in the same
// list, as a merge of the old name into the new.
import json { Json }
import ./spelling { straightened }

// Only a merge is offered for unmerging. It's `both` if a word was renamed to another word, or to
// one of its own merged spellings.
pub table Kind | is_merge: Bool | is_rename: Bool {
  merged       | true           | false
  renamed      | false          | true
  both         | true           | true
}

pub Kind is Json

pub data Merge { key variant: Text, word: Text, kind: Kind = :merged }
pub Merge is Json

pub type Merges { pub readonly made: List<Merge> = [] }
  // Each merge joined two different words, and neither had been merged away before it.
  claim every merge in @made { merge.variant != merge.word }
  // allow(slow-guard): Merges are made by hand, so a topic has a few hundred at most.
  claim every later in 0..@made.size {
    every earlier in 0..later {
      @made[earlier].variant != @made[later].variant and @made[earlier].variant != @made[later].word
    }
  }

pub Merges is Json

pub fn Merges.new() -> Merges { Merges {} }

pub spec fn followed(made: [Merge], spelling: Str) -> Str {
  last = made.last() else return spelling
  so_far = followed(made[..made.size - 1], spelling)
  if so_far == last.variant { last.word } else { so_far }
}

// The word that a spelling counts as.
pub fn Merges.word_for(self, spelling: Str) -> Text {
  claim result == followed(@made, spelling)

  // One word is never counted under two names, and a spelling that nobody merged is left alone.
  claim not @is_variant(result)
  claim if not @is_variant(spelling) { result == spelling }

  var word: Text = spelling
  for merge in @made {
    if word == merge.variant { word = merge.word }
  }

  word
}

// The latest name that a spelling has been given, though it may have been merged away since.
pub fn Merges.name_for(self, spelling: Str) -> Text {
  var name: Text = spelling
  for merge in @made {
    if merge.kind.is_rename and name == merge.variant { name = merge.word }
  }

  name
}

pub fn Merges.is_variant(self, spelling: Str) -> Bool {
  @made.any(merge => merge.variant == spelling)
}

// Counts `variant`, and whatever was merged into it, as `word`. Returns false, and does nothing,
// unless they're two words that each still stand by themselves.
pub fn Merges.merge(edit self, variant: Str, word: Str, kind: Kind = :merged) -> Bool {
  claim result == (variant != word and not old @is_variant(variant) and not old @is_variant(word))
  claim if result {
    @made == old @made + [Merge { variant, word, kind }]
  } else {
    identical(self, old self)
  }

  claim every spelling: Text {
    spec was = followed(old @made, spelling)
    followed(@made, spelling) == (if result and was == variant { word } else { was })
  }

  if variant == word or @is_variant(variant) or @is_variant(word) { return false }
  @made.push(Merge { variant, word, kind })
  true
}

// Undoes the merge of `variant`, however long ago that was, and keeps every other one.
pub fn Merges.unmerge(edit self, variant: Str) {
  claim not @is_variant(variant)
  claim if not old @is_variant(variant) { identical(self, old self) }
  claim every at, merge in old @made {
    if merge.variant == variant { @made == (old @made).without(at) }
  }

  if @made.find_where(merge => merge.variant == variant) is some(at) { @made.remove(at) }
}

// `steps` lead from each of a word's old names to the next, and so to `name`.
pub data Rename { name: Text, steps: List<Merge> }

// Each step joins the words that its spellings count as by then.
pub fn Merges.renamed(self, rename: Rename) -> Merges {
  var merges = copy self
  for step in rename.steps {
    _ = merges.merge(merges.word_for(step.variant), merges.word_for(step.word), step.kind)
  }

  merges.go_by(rename.name)
  merges
}

// Makes one of a word's spellings its name, by turning round each merge that leads on from it. They
// join the same spellings as before, so each can still be undone exactly.
fn Merges.go_by(edit self, name: Str) {
  claim every spelling: Text {
    spec was = followed(old @made, spelling)
    followed(@made, spelling) == (if was == followed(old @made, name) { name } else { was })
  }

  link = copy (@made.first_where(merge => merge.variant == name) else return)
  @unmerge(name)
  @go_by(link.word)
  _ = @merge(link.word, name, if link.kind.is_merge { :both } else { :renamed })
}

// Makes the same merges again, in order, with straight apostrophes. Each joins the words that its
// spellings count as by then, and is dropped if those are one word already.
pub fn Merges.with_straight_apostrophes(self) -> Merges {
  // Spellings that counted as one word still do.
  claim every a: Text {
    every b: Text {
      if followed(@made, a) == followed(@made, b) {
        followed(result.made, straightened(a)) == followed(result.made, straightened(b))
      }
    }
  }

  var again = Merges()
  for at, merge in @made {
    invariant every text: Text {
      followed(again.made, straightened(text))
        == followed(again.made, straightened(followed(@made[..at], text)))
    }

    variant = again.word_for(straightened(merge.variant))
    word = again.word_for(straightened(merge.word))
    _ = again.merge(variant, word, merge.kind)
  }

  again
}
