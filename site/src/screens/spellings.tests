import test_tabs { css }
import ../rules/helpers { record }
import ../rules/study { Study }
import ../steps { click_each, open_study, rename, saved, table_rows }

with test_tabs

fn study_with_variants() -> Study {
  var study = Study()
  for words in ["Mula ganji mullah", "ganji mullah", "moolla?"] {
    record(edit study, "Kibera", words)
  }

  study
}

test "a merge counts a word once, and undoing it after a reload restores everything" {
  tab = open_study(study_with_variants(), "Words")
  (rows, before) = (table_rows(tab), saved(tab))
  tab.click("Spellings")
  expect tab.texts(css(".spelling > *")) == ["mullah", "in 2 interviews", "mula", "in 1 interview"]
  expect tab.texts(css(".reason"))
    == ["They sound the same. But 1 interview has both, so they may be different words."]
  tab.click("Merge mula into mullah")
  expect tab.is_visible("No look-alike spellings are waiting for you.")
  tab.click("Words")
  expect table_rows(tab) == [
    "ganji | 0.50 | 2 of 3 | 1 | 1.5 | 0",
    "mullah | 0.50 | 2 of 3 | 1 | 1.5 | 0",
    "moolla | 0.00 | 0 of 3 | 0 | – | 1",
  ]
  tab.reload()
  click_each(tab, "Spellings;Unmerge mula;Words")
  expect table_rows(tab) == rows and saved(tab) == before
}

test "either spelling can be the one that's kept" {
  tab = open_study(study_with_variants(), "Spellings")
  tab.click("Merge mullah into mula")
  expect tab.texts(css(".merged .pair")) == ["mullah → mula"]
}

test "a pair that's kept apart isn't proposed until it's reconsidered" {
  tab = open_study(study_with_variants(), "Spellings")
  tab.click("Keep apart mullah and mula")
  expect tab.count(css(".proposal")) == 0 and tab.texts(css(".apart .pair")) == ["mula ≠ mullah"]
  tab.click("Reconsider mula and mullah")
  expect tab.count(css(".proposal")) == 1 and tab.count(css(".apart .pair")) == 0
}

test "a merge by hand needs two different words that are still there" {
  tab = open_study(study_with_variants(), "Spellings")
  tab.type("Count this", "moolla")
  tab.type("As this", "moolla")
  expect tab.is_disabled("Merge")
  tab.type("As this", "mula")
  tab.click("Merge mula into mullah")
  expect tab.is_disabled("Merge")
  tab.type("As this", "mullah")
  tab.click("Merge")
  expect tab.texts(css(".merged .pair")) == ["mula → mullah", "moolla → mullah"]
}

test "a pair that's merged by hand is no longer listed as kept apart" {
  tab = open_study(study_with_variants(), "Spellings")
  tab.click("Keep apart mullah and mula")
  tab.type("Count this", "mula")
  tab.type("As this", "mullah")
  tab.click("Merge")
  expect tab.texts(css(".pair")) == ["mula → mullah"]
}

test "merges are made, listed and undone in the topic that's showing" {
  var study = study_with_variants()
  study.merge(:money, "moolla", "mullah")
  record(edit study, "Kibera", "mathree ma3", topic: :buses)
  tab = open_study(study, "Spellings")
  before = saved(tab)
  click_each(tab, "Buses;Merge ma3 into mathree")
  expect tab.texts(css(".merged .pair")) == ["ma3 → mathree"]
  tab.click("Unmerge ma3")
  expect saved(tab) == before
}

test "a merge doesn't make a proposal vanish before it has been decided" {
  var study = Study()
  for words in ["beshte", "beshte", "beste", "besti"] { record(edit study, "Kibera", words) }
  tab = open_study(study, "Spellings")
  expect tab.texts(css(".spelling .word")) == ["beshte", "beste", "beste", "besti"]
  tab.click("Merge beste into beshte")
  expect tab.texts(css(".spelling .word")) == ["beshte", "besti"]
  expect tab.texts(css(".reason"))
    == ["They sound almost the same. That’s going by beste and besti."]
}

test "a renamed word's merges and rulings have its new name, and can still be taken back" {
  set_time_limit(120s)
  tab = open_study(study_with_variants(), "Spellings")
  tab.type("Count this", "moolla")
  tab.type("As this", "mullah")
  click_each(tab, "Merge;Keep apart mullah and mula;Words")
  rename(tab, "mullah", "mulah")
  tab.click("Spellings")
  expect tab.texts(css(".pair")) == ["moolla → mulah", "mula ≠ mulah"]
  expect tab.count(css(".proposal")) == 0
  click_each(tab, "Reconsider mula and mulah;Unmerge moolla")
  expect tab.count(css(".pair")) == 0 and tab.is_visible("Nothing is merged.")
  expect tab.texts(css(".spelling .word")) == ["mulah", "mula"]
  tab.click("Words")
  expect tab.texts(css("td .word, th .word")).sorted() == ["ganji", "moolla", "mula", "mulah"]
}

test "renaming a word to its merged spelling turns the merge round" {
  tab = open_study(study_with_variants(), "Spellings")
  click_each(tab, "Merge mula into mullah;Words")
  rename(tab, "mullah", "mula")
  expect table_rows(tab)[1] == "mula | 0.50 | 2 of 3 | 1 | 1.5 | 0"
  tab.click("Spellings")
  expect tab.texts(css(".pair")) == ["mullah → mula"]
  tab.click("Unmerge mullah")
  expect tab.texts(css(".spelling .word")) == ["mullah", "mula"]
}
