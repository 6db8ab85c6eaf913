// The four apostrophes on the page, and studies that were saved when ‘ and ʼ weren't among them.
import json
import test_tabs { css, open_tab }
import ./rules/helpers { record }
import ./rules/study { Study }
import ./steps { open_empty_study, open_study, restore, start, table_rows, type_words }

with test_tabs

test "a word counts once, whichever apostrophe it's typed with" {
  tab = open_empty_study()
  start(tab, "Kibera")
  type_words(tab, "mang'aa doh mang‘aa mangʼaa")
  expect tab.texts(css(".repeat small")) == ["repeats no. 1", "repeats no. 1"]
  for button in ["Finish interview", "Records"] { tab.click(button) }
  expect tab.texts(css("tbody .wrap")) == ["mang'aa, doh, mang‘aa, mangʼaa"]
  tab.click("Words")
  expect table_rows(tab)
    == ["mang'aa | 1.00 | 1 of 1 | 1 | 1.0 | 0", "doh | 0.50 | 1 of 1 | 0 | 2.0 | 0"]
}

test "a neighborhood is one place, whichever apostrophe it's typed with" {
  var study = Study()
  for name in ["Ng‘ando", "Ng'ando", "Ngʼando", "Ng’ando"] { record(edit study, name, "doh") }
  expect open_study(study, "Places").has_text(css(".empty"), "So far there’s only Ng‘ando.")
}

const old_study = """
  \{"interviews": [\{
    "number": 1,
    "details": \{"topic": "buses", "neighborhood": "Kibera", "day": "2027-01-07"},
    "entries": [
      \{"id": 1, "spelling": "ng‘anya"}, \{"id": 2, "spelling": "nganya"},
      \{"id": 3, "spelling": "ng'anya"}, \{"id": 4, "spelling": "mat"}
    ]
  }],
  "merges": \{"buses": \{"made": [
    \{"variant": "ng‘anya", "word": "nganya"}, \{"variant": "nganya", "word": "ng'anya"}
  ]}},
  "last_number": 1}
  """

test "an older study opens with its entries as typed, though its merges would now go round" {
  tab = open_tab("/#records")
  match each("backup", "study", "sample") {
    "backup" => restore(tab, `{"slang_listing_study": ` + old_study + "}")
    "study" => {
      tab.store(:unsent, "study", old_study)
      tab.click("Go to my own study")
    }
    else => tab.store(:unsent, "sample", old_study)
  }

  expect tab.texts(css("tbody .wrap")) == ["ng‘anya, nganya, ng'anya, mat"]
  for button in ["Words", "Buses"] { tab.click(button) }
  expect table_rows(tab)
    == ["nganya | 1.00 | 1 of 1 | 1 | 1.0 | 0", "mat | 0.50 | 1 of 1 | 0 | 2.0 | 0"]
  tab.click("Spellings")
  expect tab.texts(css(".merged .pair")) == ["ng'anya → nganya"]
}

test "an older study can be changed and saved, with no second copy to fill the storage" {
  tab = open_empty_study()
  tab.store(:unsent, "study", json.encode(json.decode<Study>(old_study)))
  tab.reload()
  for button in ["Spellings", "Unmerge ng'anya"] { tab.click(button) }
  tab.reload()
  tab.click("Words")
  expect tab.texts(css("tbody .word")) == ["ng'anya", "nganya", "mat"]
  expect tab.stored_keys(:unsent) == ["shows-sample", "study"]
}
