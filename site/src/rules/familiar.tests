import ./helpers { record }
import ./study { Study }

fn counts() -> Map<Text, Int> {
  var study = Study()
  for words in ["ganji Ganji ganji ankara dooh", "mkwanja doh", "mkwanja?", "mkwanja"] {
    record(edit study, "Kibera", words)
  }

  spelling_counts(study.interviews)
}

test "a spelling is counted once in an interview" {
  expect counts().into_list().map(((key, count)) => "{key} {count}")
    == ["ganji 1", "ankara 1", "dooh 1", "mkwanja 3", "doh 1"]
}

test "the tiles are the commonest words, with their variants folded in" {
  var merges = Merges()
  expect merges.merge("dooh", "doh")
  expect tiles(:money, counts(), merges, limit: 2) == ["doh", "mkwanja"]
  expect tiles(:money, counts(), merges)
    == ["ankara", "chapaa", "doh", "ganji", "mkwanja", "mullah"]
}

test "completions put a matching start first, and then the commonest" {
  expect completions("An", counts()) == ["ankara", "mkwanja", "ganji"]
  expect completions(" ", counts()).is_empty()
}
