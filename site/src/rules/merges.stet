// Which spellings count as one word. A merge never rewrites an interview. It's applied each time
// that one is read, so taking it out of the list undoes it exactly. A rename is kept in the same
// list, as a merge of the old name into the new.
import json { Json }
import ./spelling { straightened }

// A merge can be unmerged, and any other link's old name can be freed. It's `both` if a word was
// renamed to another word, or to one of its own merged spellings.
pub table Kind | is_merge: Bool | is_rename: Bool {
  merged       | true           | false
  renamed      | false          | true
  both         | true           | true
}

pub Kind is Json

pub data Merge { key variant: Text, word: Text, kind: Kind = :merged }
pub Merge is Json

pub type Merges { pub readonly made: List<Merge> = [] }
  // Each merge joined two different words, and neither had been merged away before it.
  claim every merge in @made { merge.variant != merge.word }
  // allow(slow-guard): Merges are made by hand, so a topic has a few hundred at most.
  claim every later in 0..@made.size {
    every earlier in 0..later {
      @made[earlier].variant != @made[later].variant and @made[earlier].variant != @made[later].word
    }
  }

pub Merges is Json

pub fn Merges.new() -> Merges { Merges {} }

pub spec fn followed(made: [Merge], spelling: Str) -> Str {
  last = made.last() else return spelling
  so_far = followed(made[..made.size - 1], spelling)
  if so_far == last.variant { last.word } else { so_far }
}

// The word that a spelling counts as.
pub fn Merges.word_for(self, spelling: Str) -> Text {
  claim result == followed(@made, spelling)

  // One word is never counted under two names, and a spelling that nobody merged is left alone.
  claim not @is_variant(result)
  claim if not @is_variant(spelling) { result == spelling }

  var word: Text = spelling
  for merge in @made {
    if word == merge.variant { word = merge.word }
  }

  word
}

// The latest name that a spelling has been given, though it may have been merged away since.
pub fn Merges.name_for(self, spelling: Str) -> Text {
  var name: Text = spelling
  for merge in @made {
    if merge.kind.is_rename and name == merge.variant { name = merge.word }
  }

  name
}

pub fn Merges.is_variant(self, spelling: Str) -> Bool {
  @made.any(merge => merge.variant == spelling)
}

// Counts `variant`, and whatever was merged into it, as `word`. Returns false, and does nothing,
// unless they're two words that each still stand by themselves.
pub fn Merges.merge(edit self, variant: Str, word: Str, kind: Kind = :merged) -> Bool {
  claim result == (variant != word and not old @is_variant(variant) and not old @is_variant(word))
  claim if result {
    @made == old @made + [Merge { variant, word, kind }]
  } else {
    identical(self, old self)
  }

  claim every spelling: Text {
    spec was = followed(old @made, spelling)
    followed(@made, spelling) == (if result and was == variant { word } else { was })
  }

  if variant == word or @is_variant(variant) or @is_variant(word) { return false }
  @made.push(Merge { variant, word, kind })
  true
}

// Undoes the merge of `variant`, however long ago that was, and keeps every other one.
pub fn Merges.unmerge(edit self, variant: Str) {
  claim not @is_variant(variant)
  claim if not old @is_variant(variant) { identical(self, old self) }
  claim every at, merge in old @made {
    if merge.variant == variant { @made == (old @made).without(at) }
  }

  // It splits one word in two, and leaves the others as they were.
  claim every merge in old @made {
    if merge.variant == variant {
      followed(@made, merge.word) != variant and every spelling: Text {
        spec now = followed(@made, spelling)
        followed(old @made, spelling)
          == (if now == variant { followed(@made, merge.word) } else { now })
      }
    }
  }

  at = @made.find_where(merge => merge.variant == variant) else return
  prove every spelling: Text { is_split(@made, at, spelling) } by {
    undoing_splits(@made, at, spelling)
  }

  @made.remove(at)
}

// Without the merge at `at`, a spelling counts as that merge's variant, or as it did before.
spec fn is_split(made: [Merge], at: Int, spelling: Str) -> Bool {
  rest = made.without(at)
  (now, other) = (followed(rest, spelling), followed(rest, made[at].word))
  other != made[at].variant
    and followed(made, spelling) == (if now == made[at].variant { other } else { now })
}

proof fn undoing_splits(made: [Merge], at: Int, spelling: Str) {
  require 0 <= at < made.size and made[at].variant != made[at].word
  require every earlier in 0..at { made[earlier].variant != made[at].word }
  require every later in at + 1..made.size {
    made[at].variant != made[later].variant and made[at].variant != made[later].word
  }

  claim is_split(made, at, spelling)

  spec start = made[..made.size - 1]
  if at == start.size {
    is_left_alone(start, made[at].word)
  } else {
    undoing_splits(start, at, spelling)
  }
}

proof fn is_left_alone(made: [Merge], spelling: Str) {
  require every merge in made { merge.variant != spelling }
  claim followed(made, spelling) == spelling

  if made.size > 0 { is_left_alone(made[..made.size - 1], spelling) }
}

// The name that came after an old one. It's none unless they're joined by a plain rename.
pub fn Merges.name_after(self, name: Str) -> Text? {
  claim (result is not none) == any link in @made { link.variant == name and link.kind == :renamed }
  claim if result is some(next) {
    @made.has(Merge { variant: name, word: next, kind: :renamed })
  }

  @made.first_where(link => link.variant == name and not link.kind.is_merge)?.word
}

// Lets an old name stand by itself. Unlike `unmerge`, this takes no other spelling along, since
// whatever led to the name now leads to the one after it.
pub fn Merges.free(edit self, name: Str) {
  claim if old @name_after(name) is none {
    identical(self, old self)
  } else {
    not @is_variant(name)
  }

  claim every spelling: Text {
    spelling == name or followed(@made, spelling) == followed(old @made, spelling)
  }

  at = @made.find_where(link => link.variant == name and not link.kind.is_merge) else return
  prove every spelling: Text { is_kept(@made, at, spelling) } by {
    freeing_keeps(@made, at, spelling)
  }

  freed = @made.remove(at)
  @made = @made.map(link => link.led_past(freed))
}

fn Merge.led_past(self, freed: Merge) -> Merge {
  Merge { ..self, word: if @word == freed.variant { freed.word } else { @word } }
}

// Once the old name at `at` has been freed, any other spelling counts as it did.
spec fn is_kept(made: [Merge], at: Int, spelling: Str) -> Bool {
  rest = made.without(at).map(link => link.led_past(made[at]))
  spelling == made[at].variant or followed(rest, spelling) == followed(made, spelling)
}

proof fn freeing_keeps(made: [Merge], at: Int, spelling: Str) {
  require 0 <= at < made.size
  require every link in made[..at] {
    link.variant != made[at].variant and link.variant != made[at].word
  }

  require every later in at + 1..made.size { made[later].word != made[at].variant }
  claim is_kept(made, at, spelling)

  spec start = made[..made.size - 1]
  if at == start.size {
    leads_past(start, made[at], spelling)
  } else {
    freeing_keeps(start, at, spelling)
  }
}

proof fn leads_past(made: [Merge], freed: Merge, spelling: Str) {
  require every link in made { link.variant != freed.variant and link.variant != freed.word }

  spec was = followed(made, spelling)
  claim spelling == freed.variant
    or followed(made.map(link => link.led_past(freed)), spelling)
      == (if was == freed.variant { freed.word } else { was })

  if made.size > 0 { leads_past(made[..made.size - 1], freed, spelling) }
}

// `steps` lead from each of a word's old names to the next, and so to `name`.
pub data Rename { name: Text, steps: List<Merge> }

// Each step joins the words that its spellings count as by then.
pub fn Merges.renamed(self, rename: Rename) -> Merges {
  claim not result.is_variant(rename.name)

  // No word is split.
  claim every a: Text {
    every b: Text {
      if followed(@made, a) == followed(@made, b) {
        followed(result.made, a) == followed(result.made, b)
      }
    }
  }

  // After a single step, just the spellings of its two words have the name.
  claim if rename.steps is [step] and step.word == rename.name {
    every spelling: Text {
      spec was = followed(@made, spelling)
      spec is_renamed = was == followed(@made, step.variant) or was == followed(@made, step.word)
      followed(result.made, spelling) == (if is_renamed { rename.name } else { was })
    }
  }

  var merges = copy self
  for step in rename.steps {
    _ = merges.merge(merges.word_for(step.variant), merges.word_for(step.word), step.kind)
  }

  merges.go_by(rename.name)
  merges
}

// Makes one of a word's spellings its name, by turning round each merge that leads on from it. They
// join the same spellings as before, so each can still be undone exactly.
fn Merges.go_by(edit self, name: Str) {
  decreases @made.size
  claim terminates
  claim every spelling: Text {
    spec was = followed(old @made, spelling)
    followed(@made, spelling) == (if was == followed(old @made, name) { name } else { was })
  }

  prove @is_variant(name) or @word_for(name) == name
  link = copy (@made.first_where(merge => merge.variant == name) else return)
  @unmerge(name)
  prove @word_for(name) == name
  @go_by(link.word)
  prove @word_for(name) == name and @word_for(link.word) == link.word
  _ = @merge(link.word, name, if link.kind.is_merge { :both } else { :renamed })
}

// Makes the same merges again, in order, with straight apostrophes. Each joins the words that its
// spellings count as by then, and is dropped if those are one word already.
pub fn Merges.with_straight_apostrophes(self) -> Merges {
  // Spellings that counted as one word still do.
  claim every a: Text {
    every b: Text {
      if followed(@made, a) == followed(@made, b) {
        followed(result.made, straightened(a)) == followed(result.made, straightened(b))
      }
    }
  }

  var again = Merges()
  for at, merge in @made {
    invariant every text: Text {
      followed(again.made, straightened(text))
        == followed(again.made, straightened(followed(@made[..at], text)))
    }

    variant = again.word_for(straightened(merge.variant))
    word = again.word_for(straightened(merge.word))
    _ = again.merge(variant, word, merge.kind)
  }

  again
}
