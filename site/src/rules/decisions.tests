// Compares taking a backup's decisions with a plain version that's written from README.md.
import random
import ./helpers { Slang }

// A study's decisions about one topic. `names` has the word that each spelling counts as.
data Model {
  names: List<Slang> = Slang.all,
  merged: List<(Slang, Slang)> = [],
  apart: List<(Slang, Slang)> = [],
}

fn Model.name(self, slang: Slang) -> Slang { @names[Int(slang)] }

fn Model.is_one(self, a: Slang, b: Slang) -> Bool { @name(a) == @name(b) }

fn Model.keeps_apart(self, a: Slang, b: Slang) -> Bool {
  not @is_one(a, b)
    and @apart.any(
      ((x, y)) => (@is_one(x, a) and @is_one(y, b)) or (@is_one(x, b) and @is_one(y, a))
    )
}

fn Model.join(edit self, a: Slang, b: Slang) {
  (variant, word) = (@name(a), @name(b))
  if variant != word { @merged.push((variant, word)) }
  @names = @names.map(name => if name == variant { word } else { name })
}

fn drawn(edit rng: random.Rng, topic: Topic) -> (Study, Model) {
  var study = Study(), model = Model {}
  for _ in 0..rng.below(7) {
    (a, b) = (model.name(Slang.all[rng.below(5)]), model.name(Slang.all[rng.below(5)]))
    if a == b { continue }
    if rng.chance(0.5) {
      study.merge(topic, a.name, b.name)
      model.join(a, b)
    } else {
      study.keep_apart(KeptApart(topic, a.name, b.name))
      model.apart.push_unique(if a.name < b.name { (a, b) } else { (b, a) })
    }
  }

  (study, model)
}

test "what's offered, left out and made agrees with the plain version" (seed: u32, topic: Topic) {
  var rng = random.new(seed)
  for _ in 0..10 {
    (before, mine) = drawn(edit rng, topic)
    (backup, theirs) = drawn(edit rng, topic)
    var model = copy mine, ticked = Set<Decision>(), expected = List<(Decision, Bool)>()
    for (a, b) in theirs.merged.filter(((a, b)) => not mine.is_one(a, b)) {
      decision = Decision.merge(topic, Link { variant: a.name, word: b.name })
      expected.push((decision, model.keeps_apart(a, b)))
      if rng.chance(0.3) { continue }
      ticked.add(decision)
      if not model.keeps_apart(a, b) { model.join(a, b) }
    }

    for (a, b) in theirs.apart.filter(
      ((a, b)) => not theirs.is_one(a, b) and not mine.keeps_apart(a, b)
    ) {
      decision = Decision.keep_apart(KeptApart(topic, a.name, b.name))
      expected.push((decision, model.is_one(a, b)))
      if rng.chance(0.3) { continue }
      ticked.add(decision)
      if not model.is_one(a, b) { model.apart.push((a, b)) }
    }

    var study = copy before
    offers = adopt(edit study, offered(before, backup), ticked)
    expect offers.map(it => (it.decision, it.objection is not none)) == expected
    expect study.merges_for(topic).links
      == model.merged.map(((a, b)) => Link { variant: a.name, word: b.name })
    expect study.kept_apart == model.apart.map(((a, b)) => KeptApart(topic, a.name, b.name))
  }
}

test "a pair that's kept apart in one topic doesn't stop a merge in another" {
  var study = Study(), backup = Study()
  study.keep_apart(KeptApart(:money, "doh", "dooh"))
  for topic in [Topic.money, :buses] { backup.merge(topic, "dooh", "doh") }
  decisions = offered(study, backup)
  expect rehearse(study, decisions, Set.of(decisions)).map(it => it.objection)
    == [some(Objection.joins(KeptApart(:money, "doh", "dooh"))), none]
}
