// The pairs of words that are kept apart.
part of study

// Two words that look alike, which the researcher has ruled are different.
pub data KeptApart { topic: Topic, first: Text, second: Text }
pub KeptApart is Json

pub fn KeptApart.new(topic: Topic, a: Str, b: Str) -> KeptApart {
  if a < b {
    KeptApart { topic, first: a, second: b }
  } else {
    KeptApart { topic, first: b, second: a }
  }
}

fn KeptApart.respelled(self, topic: Topic, from: Str, to: Str) -> KeptApart {
  if @topic == topic and @first == from { return KeptApart(topic, to, @second) }
  if @topic == topic and @second == from { KeptApart(topic, @first, to) } else { self }
}

// The pairs that were kept apart, less any that have been merged by hand since.
pub fn Study.still_apart(self, topic: Topic) -> List<KeptApart> {
  merges = @merges_for(topic)
  @kept_apart.filter(
    pair => pair.topic == topic and merges.word_for(pair.first) != merges.word_for(pair.second)
  )
}

// A pair that's kept apart, under its words' latest names.
pub fn Study.as_named(self, pair: KeptApart) -> KeptApart {
  merges = @merges_for(pair.topic)
  KeptApart(pair.topic, merges.name_for(pair.first), merges.name_for(pair.second))
}
