import ./helpers { Slang, listed, record, written }
import ./study { Study }

fn summary(listings: [Listing]) -> List<Text> {
  rank(listings).map(
    it => "{it.word} {it.score().to_fixed(2)} named {it.named} first {it.named_first} prompted {it.prompted}"
  )
}

test "words are ranked by how often and how early they come" {
  listings = listed(["doh ganji mullah chapaa", "ganji doh mullah?", "doh mkwanja?", ""])
  expect summary(listings) == [
    "doh 0.63 named 3 first 2 prompted 0",
    "ganji 0.44 named 2 first 1 prompted 0",
    "mullah 0.13 named 1 first 0 prompted 1",
    "chapaa 0.06 named 1 first 0 prompted 0",
    "mkwanja 0.00 named 0 first 0 prompted 1",
  ]
  expect standing_of(listings, "ganji").average_position() == 1.5
  expect standing_of(listings, "mkwanja").average_position() is none
}

test "no interviews give no words, and no division by zero" {
  expect rank([]).is_empty()
  expect standing_of([], "doh").score() == 0.0
}

test "merged spellings count once, at the earlier one's position" {
  var study = Study()
  record(edit study, "Kibera", "dooh ganji doh")
  record(edit study, "Kibera", "dooh? ganji doh")
  record(edit study, "Kibera", "doh", topic: :buses)
  study.merge(:money, "dooh", "doh")
  expect summary(study.listings(:money))
    == ["ganji 0.50 named 2 first 0 prompted 0", "doh 0.50 named 1 first 1 prompted 1"]
}

test "a merge scores as if one spelling had been typed all along" (
  lists: List<List<(Slang, Bool)>>,
) {
  var merged = Study(), retyped = Study()
  for list in lists {
    record(edit merged, "Kibera", written(list))
    record(edit retyped, "Kibera", written(list).replace("dooh", "doh"))
  }

  before = rank(merged.listings(:money))
  merged.merge(:money, "dooh", "doh")
  expect rank(merged.listings(:money)) == rank(retyped.listings(:money))
  merged.unmerge(:money, "dooh")
  expect rank(merged.listings(:money)) == before
}
