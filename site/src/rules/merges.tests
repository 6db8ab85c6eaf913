import json
import ./helpers { Slang }

fn chain() -> Merges {
  var merges = Merges()
  expect merges.merge("doo", "dooh") and merges.merge("dooh", "doh")
  merges
}

fn words(merges: Merges) -> List<Text> {
  ["doo", "dooh", "doh", "ganji"].map(spelling => merges.word_for(spelling))
}

test "a word takes its variants along when it's merged" {
  expect words(chain()) == ["doh", "doh", "doh", "ganji"]
}

test "either link of a chain can be undone by itself" {
  var without_first = chain(), without_last = chain()
  without_first.unmerge("doo")
  without_last.unmerge("dooh")
  expect words(without_first) == ["doo", "doh", "doh", "ganji"]
  expect words(without_last) == ["dooh", "dooh", "doh", "ganji"]
}

test "a merge can't be made twice, or go round in a circle" {
  var merges = chain()
  expect not merges.merge("dooh", "doh")
  expect not merges.merge("doh", "doo")
  expect not merges.merge("doh", "doh")
  expect merges == chain()
}

test "undoing a merge gives what the others would have made" (
  asked: List<(Slang, Slang)>,
  undone: Slang,
) {
  var merges = Merges(), others = Merges()
  for (variant, word) in asked {
    if merges.merge(variant.name, word.name) and variant != undone {
      expect others.merge(variant.name, word.name)
    }
  }

  merges.unmerge(undone.name)
  expect merges == others
}

test "saved merges that go round in a circle aren't read" {
  expect json.try_decode<Merges>(json.encode(chain())) == chain()
  expect json.try_decode<Merges>(`{"made":[{"variant":"a","word":"b"},{"variant":"b","word":"a"}]}`)
    is none
}

fn rename(edit merges: Merges, word: Str, name: Str) {
  merges =
    merges.renamed(Rename { name, links: [Link { variant: word, word: name, kind: :renamed }] })
}

test "a renamed word keeps its spellings and its old names" {
  var merges = chain()
  for (word, name) in [("doh", "dough"), ("dough", "do"), ("do", "doh")] {
    rename(edit merges, word, name)
    expect words(merges) == [name, name, name, "ganji"] and merges.word_for("dough") == name
    expect merges.name_for("doh") == name and merges.name_for("dooh") == "dooh"
  }

  expect merges.merged() == chain().links
}

test "a word can take a merged spelling as its name, and each merge still comes apart where it was made" {
  var merges = chain()
  rename(edit merges, "doh", "doo")
  expect words(merges) == ["doo", "doo", "doo", "ganji"]
  var without_first = copy merges, without_last = copy merges
  without_first.unmerge("dooh")
  without_last.unmerge("doh")
  expect words(without_first) == ["doo", "dooh", "dooh", "ganji"]
  expect words(without_last) == ["doo", "doo", "doh", "ganji"]
}

test "a rename is still one when it's read back, and a merge from before renames is a merge" {
  var merges = chain()
  rename(edit merges, "doh", "dooh")
  rename(edit merges, "dooh", "dough")
  expect json.decode<Merges>(json.encode(merges)).with_straight_apostrophes() == merges
  expect json.decode<Merges>(
    `{"made":[{"variant":"doo","word":"dooh"},{"variant":"dooh","word":"doh"}]}`
  ) == chain()
}
