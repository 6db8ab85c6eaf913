// Merging, renaming and freeing a topic's spellings.
part of study

// A spelling can mean different things in different topics, so each has its own merges.
data TopicMerges { money: Merges = Merges(), friends: Merges = Merges(), buses: Merges = Merges() }
TopicMerges is Json

fn TopicMerges.about(self, topic: Topic) -> edit Merges {
  match topic {
    :money => @money
    :friends => @friends
    :buses => @buses
  }
}

pub spec fn Study.has_same_decisions(self, other: Study) -> Bool {
  identical(@merges, other.merges) and @kept_apart == other.kept_apart
}

pub fn Study.merges_for(self, topic: Topic) -> read Merges { @merges.about(topic) }

pub fn Study.proposals(self, topic: Topic) -> List<Proposal> {
  ruled = @pairs_counted(topic)
  variants.propose(@listings(topic), @merges_for(topic))
    .filter(it => not ruled.has(KeptApart(topic, it.usual.word, it.other.word)))
}

// Returns false if the merge was refused. No interview is touched, by this or by `unmerge`.
pub fn Study.merge(edit self, topic: Topic, variant: Str, word: Str) -> ignorable Bool {
  claim identical(self, Study { ..old self, merges: @merges })
  spec was = old @merges_for(topic)
  claim result == (variant != word and not was.is_variant(variant) and not was.is_variant(word))
  claim if result {
    @merges_for(topic).links == was.links + [Link { variant, word }]
  } else {
    identical(self, old self)
  }

  claim every other: Topic {
    other == topic or @merges_for(other) == old @merges_for(other)
  }

  @merges.about(topic).merge(variant, word)
}

pub fn Study.unmerge(edit self, topic: Topic, variant: Str) {
  claim identical(self, Study { ..old self, merges: @merges })
  claim if not old @merges_for(topic).is_variant(variant) { identical(self, old self) }
  spec was = old @merges_for(topic).links
  claim every at, link in was {
    if link.variant == variant { @merges_for(topic).links == was.without(at) }
  }

  claim every other: Topic {
    other == topic or @merges_for(other) == old @merges_for(other)
  }

  @merges.about(topic).unmerge(variant)
}

// Lets an old name stand by itself. A pair that was kept apart under that name stays with the word.
pub fn Study.free(edit self, topic: Topic, name: Str) {
  claim identical(self, Study { ..old self, merges: @merges, kept_apart: @kept_apart })
  spec was = old @merges_for(topic)
  claim if was.name_after(name) is none {
    identical(self, old self)
  } else {
    not @merges_for(topic).is_variant(name)
  }

  claim every text: Text {
    text == name or followed(@merges_for(topic).links, text) == followed(was.links, text)
  }

  claim every other: Topic {
    other == topic or @merges_for(other) == old @merges_for(other)
  }

  claim @kept_apart.size == old @kept_apart.size
  claim every at, pair in old @kept_apart {
    @kept_apart[at] == pair or (pair.topic == topic and (pair.first == name or pair.second == name))
  }

  next = @merges_for(topic).name_after(name) else return
  @merges.about(topic).free(name)
  @kept_apart = @kept_apart.map(pair => pair.respelled(topic, name, next))
}

// renaming.stet says which renames are allowed.
pub fn Study.rename(edit self, topic: Topic, rename: Rename) {
  claim identical(self, Study { ..old self, merges: @merges })
  claim @merges_for(topic) == (old @merges_for(topic)).renamed(rename)
  claim every other: Topic {
    other == topic or @merges_for(other) == old @merges_for(other)
  }

  edit merges = @merges.about(topic)
  merges = merges.renamed(rename)
}

pub proof fn a_merge_is_undone_exactly(before: Study, topic: Topic, variant: Str, word: Str) {
  claim identical(merged_and_undone(before, topic, variant, word), before)
}

spec fn merged_and_undone(before: Study, topic: Topic, variant: Str, word: Str) -> Study {
  var study = before
  if study.merge(topic, variant, word) { study.unmerge(topic, variant) }
  study
}
