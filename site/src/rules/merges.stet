// Which spellings count as one word. Each merge and each rename is kept as a link from one spelling
// to another. A link never rewrites an interview. It's followed each time that one is read, so
// taking it out of the list undoes it exactly.
import json { Json }
import ./spelling { straightened }

// What made a link. It's `both` if a word was renamed to another word, or to one of its own merged
// spellings.
pub table Kind | is_merge: Bool | is_rename: Bool {
  merged       | true           | false
  renamed      | false          | true
  both         | true           | true
}

pub Kind is Json

// `variant` counts as `word`.
pub data Link { key variant: Text, word: Text, kind: Kind = :merged }
pub Link is Json

// Whether its variant is an old name, which a rename has left without merging anything. An old name
// can be freed, and any other variant can be unmerged.
pub fn Link.is_old_name(self) -> Bool { not @kind.is_merge }

pub type Merges { pub readonly links: List<Link> = [] }
  // Each link joined two different words, and neither had been merged away before it.
  claim every link in @links { link.variant != link.word }
  // allow(slow-guard): Links are made by hand, so a topic has a few hundred at most.
  claim every later in 0..@links.size {
    every earlier in 0..later {
      @links[earlier].variant != @links[later].variant
        and @links[earlier].variant != @links[later].word
    }
  }

pub Merges is Json { links as "made" }

pub fn Merges.new() -> Merges { Merges {} }

pub spec fn followed(links: [Link], spelling: Str) -> Str {
  last = links.last() else return spelling
  so_far = followed(links[..links.size - 1], spelling)
  if so_far == last.variant { last.word } else { so_far }
}

// The word that a spelling counts as.
pub fn Merges.word_for(self, spelling: Str) -> Text {
  claim result == followed(@links, spelling)

  // One word is never counted under two names, and a spelling that nobody merged is left alone.
  claim not @is_variant(result)
  claim if not @is_variant(spelling) { result == spelling }

  var word: Text = spelling
  for link in @links {
    if word == link.variant { word = link.word }
  }

  word
}

pub fn Merges.count_as_one(self, a: Str, b: Str) -> Bool { @word_for(a) == @word_for(b) }

// The latest name that a spelling has been given, though it may have been merged away since.
pub fn Merges.name_for(self, spelling: Str) -> Text {
  var name: Text = spelling
  for link in @links {
    if link.kind.is_rename and name == link.variant { name = link.word }
  }

  name
}

pub fn Merges.is_variant(self, spelling: Str) -> Bool {
  @links.any(link => link.variant == spelling)
}

// The links that can be unmerged.
pub fn Merges.merged(self) -> List<Link> { @links.filter(link => link.kind.is_merge) }

pub fn Merges.old_names(self) -> List<Text> {
  @links.filter(link => link.is_old_name()).map(link => link.variant)
}

// Counts `variant`, and whatever was merged into it, as `word`. Returns false, and does nothing,
// unless they're two words that each still stand by themselves.
pub fn Merges.merge(edit self, variant: Str, word: Str, kind: Kind = :merged) -> Bool {
  claim result == (variant != word and not old @is_variant(variant) and not old @is_variant(word))
  claim if result {
    @links == old @links + [Link { variant, word, kind }]
  } else {
    identical(self, old self)
  }

  claim every spelling: Text {
    spec was = followed(old @links, spelling)
    followed(@links, spelling) == (if result and was == variant { word } else { was })
  }

  if variant == word or @is_variant(variant) or @is_variant(word) { return false }
  @links.push(Link { variant, word, kind })
  true
}

// Joins the words that the link's spellings count as by now, unless those are one word already.
pub fn Merges.join(edit self, link: Link) {
  _ = @merge(@word_for(link.variant), @word_for(link.word), link.kind)
}

// Undoes the merge of `variant`, however long ago that was, and keeps every other one.
pub fn Merges.unmerge(edit self, variant: Str) {
  claim not @is_variant(variant)
  claim if not old @is_variant(variant) { identical(self, old self) }
  claim every at, link in old @links {
    if link.variant == variant { @links == (old @links).without(at) }
  }

  // It splits one word in two, and leaves the others as they were.
  claim every link in old @links {
    if link.variant == variant {
      followed(@links, link.word) != variant and every spelling: Text {
        spec now = followed(@links, spelling)
        followed(old @links, spelling)
          == (if now == variant { followed(@links, link.word) } else { now })
      }
    }
  }

  at = @links.find_where(link => link.variant == variant) else return
  prove every spelling: Text { is_split(@links, at, spelling) } by {
    undoing_splits(@links, at, spelling)
  }

  @links.remove(at)
}

// Without the link at `at`, a spelling counts as that link's variant, or as it did before.
spec fn is_split(links: [Link], at: Int, spelling: Str) -> Bool {
  rest = links.without(at)
  (now, other) = (followed(rest, spelling), followed(rest, links[at].word))
  other != links[at].variant
    and followed(links, spelling) == (if now == links[at].variant { other } else { now })
}

proof fn undoing_splits(links: [Link], at: Int, spelling: Str) {
  require 0 <= at < links.size and links[at].variant != links[at].word
  require every earlier in 0..at { links[earlier].variant != links[at].word }
  require every later in at + 1..links.size {
    links[at].variant != links[later].variant and links[at].variant != links[later].word
  }

  claim is_split(links, at, spelling)

  spec start = links[..links.size - 1]
  if at == start.size {
    is_left_alone(start, links[at].word)
  } else {
    undoing_splits(start, at, spelling)
  }
}

proof fn is_left_alone(links: [Link], spelling: Str) {
  require every link in links { link.variant != spelling }
  claim followed(links, spelling) == spelling

  if links.size > 0 { is_left_alone(links[..links.size - 1], spelling) }
}

// The name that came after an old name. It's none for any other spelling.
pub fn Merges.name_after(self, name: Str) -> Text? {
  claim (result is not none)
    == any link in @links { link.variant == name and link.kind == :renamed }
  claim if result is some(next) {
    @links.has(Link { variant: name, word: next, kind: :renamed })
  }

  @links.first_where(link => link.variant == name and link.is_old_name())?.word
}

// Lets an old name stand by itself. Unlike `unmerge`, this takes no other spelling along, since
// whatever led to the name now leads to the one after it.
pub fn Merges.free(edit self, name: Str) {
  claim if old @name_after(name) is none {
    identical(self, old self)
  } else {
    not @is_variant(name)
  }

  claim every spelling: Text {
    spelling == name or followed(@links, spelling) == followed(old @links, spelling)
  }

  at = @links.find_where(link => link.variant == name and link.is_old_name()) else return
  prove every spelling: Text { is_kept(@links, at, spelling) } by {
    freeing_keeps(@links, at, spelling)
  }

  freed = @links.remove(at)
  @links = @links.map(link => link.led_past(freed))
}

fn Link.led_past(self, freed: Link) -> Link {
  Link { ..self, word: if @word == freed.variant { freed.word } else { @word } }
}

// Once the old name at `at` has been freed, any other spelling counts as it did.
spec fn is_kept(links: [Link], at: Int, spelling: Str) -> Bool {
  rest = links.without(at).map(link => link.led_past(links[at]))
  spelling == links[at].variant or followed(rest, spelling) == followed(links, spelling)
}

proof fn freeing_keeps(links: [Link], at: Int, spelling: Str) {
  require 0 <= at < links.size
  require every link in links[..at] {
    link.variant != links[at].variant and link.variant != links[at].word
  }

  require every later in at + 1..links.size { links[later].word != links[at].variant }
  claim is_kept(links, at, spelling)

  spec start = links[..links.size - 1]
  if at == start.size {
    leads_past(start, links[at], spelling)
  } else {
    freeing_keeps(start, at, spelling)
  }
}

proof fn leads_past(links: [Link], freed: Link, spelling: Str) {
  require every link in links { link.variant != freed.variant and link.variant != freed.word }

  spec was = followed(links, spelling)
  claim spelling == freed.variant
    or followed(links.map(link => link.led_past(freed)), spelling)
      == (if was == freed.variant { freed.word } else { was })

  if links.size > 0 { leads_past(links[..links.size - 1], freed, spelling) }
}

// `links` lead from each of a word's earlier names to the next, and so to `name`.
pub data Rename { name: Text, links: List<Link> }

pub fn Merges.renamed(self, rename: Rename) -> Merges {
  claim not result.is_variant(rename.name)

  // No word is split.
  claim every a: Text {
    every b: Text {
      if followed(@links, a) == followed(@links, b) {
        followed(result.links, a) == followed(result.links, b)
      }
    }
  }

  // After a single link, just the spellings of its two words have the name.
  claim if rename.links is [link] and link.word == rename.name {
    every spelling: Text {
      spec was = followed(@links, spelling)
      spec is_renamed = was == followed(@links, link.variant) or was == followed(@links, link.word)
      followed(result.links, spelling) == (if is_renamed { rename.name } else { was })
    }
  }

  var merges = copy self
  for link in rename.links { merges.join(link) }
  merges.go_by(rename.name)
  merges
}

// Makes one of a word's spellings its name, by turning round each link that leads on from it. They
// join the same spellings as before, so each can still be undone exactly.
fn Merges.go_by(edit self, name: Str) {
  decreases @links.size
  claim terminates
  claim every spelling: Text {
    spec was = followed(old @links, spelling)
    followed(@links, spelling) == (if was == followed(old @links, name) { name } else { was })
  }

  prove @is_variant(name) or @word_for(name) == name
  link = copy (@links.first_where(it => it.variant == name) else return)
  @unmerge(name)
  prove @word_for(name) == name
  @go_by(link.word)
  prove @word_for(name) == name and @word_for(link.word) == link.word
  _ = @merge(link.word, name, if link.kind.is_merge { :both } else { :renamed })
}

// Joins the same spellings again, in order, with straight apostrophes.
pub fn Merges.with_straight_apostrophes(self) -> Merges {
  // Spellings that counted as one word still do.
  claim every a: Text {
    every b: Text {
      if followed(@links, a) == followed(@links, b) {
        followed(result.links, straightened(a)) == followed(result.links, straightened(b))
      }
    }
  }

  var again = Merges()
  for at, link in @links {
    invariant every text: Text {
      followed(again.links, straightened(text))
        == followed(again.links, straightened(followed(@links[..at], text)))
    }

    again.join(Link { ..link, variant: straightened(link.variant), word: straightened(link.word) })
  }

  again
}
