// The pairs of words that are kept apart. A pair has the spellings that were ruled on, and still
// stands after either has been merged or renamed.
part of study

// Two words that look alike, which the researcher has ruled are different.
pub data KeptApart { topic: Topic, first: Text, second: Text }
pub KeptApart is Json

pub fn KeptApart.new(topic: Topic, a: Str, b: Str) -> KeptApart {
  if a < b {
    KeptApart { topic, first: a, second: b }
  } else {
    KeptApart { topic, first: b, second: a }
  }
}

fn KeptApart.respelled(self, topic: Topic, from: Str, to: Str) -> KeptApart {
  if @topic == topic and @first == from { return KeptApart(topic, to, @second) }
  if @topic == topic and @second == from { KeptApart(topic, @first, to) } else { self }
}

pub fn Study.keep_apart(edit self, pair: KeptApart) { @kept_apart.push_unique(pair) }

// `shown` is one of `pairs_shown`, so it may stand for several pairs that were ruled on.
pub fn Study.reconsider(edit self, shown: KeptApart) {
  @kept_apart = @kept_apart.filter(pair => @as_shown(pair) != shown)
}

// The words that a pair's spellings count as, after both merges and renames.
pub fn Study.as_counted(self, pair: KeptApart) -> KeptApart {
  merges = @merges_for(pair.topic)
  KeptApart(pair.topic, merges.word_for(pair.first), merges.word_for(pair.second))
}

// A pair as Spellings shows it. That follows renames, but not merges.
pub fn Study.as_shown(self, pair: KeptApart) -> KeptApart {
  merges = @merges_for(pair.topic)
  KeptApart(pair.topic, merges.name_for(pair.first), merges.name_for(pair.second))
}

pub fn Study.is_apart(self, pair: KeptApart) -> Bool {
  not @merges_for(pair.topic).count_as_one(pair.first, pair.second)
}

// The pairs that were kept apart, less any that have been merged by hand since.
pub fn Study.still_apart(self, topic: Topic) -> List<KeptApart> {
  @kept_apart.filter(pair => pair.topic == topic and @is_apart(pair))
}

pub fn Study.pairs_counted(self, topic: Topic) -> Set<KeptApart> {
  Set.of(@still_apart(topic).map(pair => @as_counted(pair)))
}

pub fn Study.pairs_shown(self, topic: Topic) -> List<KeptApart> {
  Set.of(@still_apart(topic).map(pair => @as_shown(pair))).keys()
}

// The first pair that's apart now, and would be one word if the topic's merges became `after`.
pub fn Study.pair_joined_by(self, topic: Topic, after: Merges) -> KeptApart? {
  @kept_apart.first_where(
    pair => pair.topic == topic and after.count_as_one(pair.first, pair.second) and @is_apart(pair)
  )
}
