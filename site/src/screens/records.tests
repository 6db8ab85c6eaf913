import test_tabs { css }
import ../rules/helpers { record }
import ../rules/study { Study }
import ../steps { open_study, spoken, start, table_rows, type_words }

with test_tabs

fn two_interviews() -> Study {
  var study = Study()
  record(edit study, "Kibera", "Dooh ganji doh soo?")
  record(edit study, "Dandora", "nganya", topic: :buses)
  study.merge(:money, "dooh", "doh")
  study
}

test "the records keep the original spellings, newest first" {
  expect table_rows(open_study(two_interviews(), "Records")) == [
    "2 | Jan 8, 2027 | Buses | Dandora |  | nganya | ",
    "1 | Jan 8, 2027 | Money | Kibera |  | Dooh, ganji, doh, [soo] | ",
  ]
}

test "a corrected interview is scored again, and only once" {
  tab = open_study(two_interviews(), "Records")
  for button in ["Correct interview 1", "I suggested ganji", "Save changes", "Words"] {
    tab.click(button)
  }

  expect table_rows(tab)[..2]
    == ["doh | 1.00 | 1 of 1 | 1 | 1.0 | 0", "ganji | 0.00 | 0 of 1 | 0 | – | 1"]
}

test "a correction can't push an unfinished interview off the pad" {
  tab = open_study(two_interviews(), "Pad")
  start(tab, "Ngara")
  type_words(tab, "mbao")
  for button in ["Records", "Correct interview 1"] { tab.click(button) }
  expect tab.is_visible("Interview 3 is on the pad. Finish or discard it first.")
  tab.click("Pad")
  expect spoken(tab) == ["mbao"]
}

test "a deletion is asked about, and can be undone" {
  tab = open_study(two_interviews(), "Records")
  for button in ["Delete interview 2", "Cancel", "Delete interview 1", "Delete"] {
    tab.click(button)
  }

  expect tab.texts(css("tbody .wrap")) == ["nganya"]
  tab.click("Undo")
  expect tab.is_visible("All topics · 2 interviews")
}
