import test_tabs { css, role }
import ../rules/helpers { record }
import ../rules/study { Study }
import ../steps { click_each, open_pad, open_study, table_rows }

with test_tabs

fn small_study() -> Study {
  var study = Study()
  record(edit study, "Kibera", "Dooh ganji doh mullah chapaa")
  record(edit study, "Kibera", "ganji doh mullah?")
  record(edit study, "Dandora", "ganji doh? doh soo?")
  record(edit study, "Dandora", "nganya", topic: :buses)
  study.merge(:money, "dooh", "doh")
  study
}

test "an interview is scored once it's finished, and not before" {
  tab = open_pad("doh ganji")
  tab.click("Words")
  expect tab.is_visible("No interview about money has been finished yet.")
  tab.click("Go to the pad")
  tab.click("Finish interview")
  tab.back()
  expect table_rows(tab)
    == ["doh | 1.00 | 1 of 1 | 1 | 1.0 | 0", "ganji | 0.50 | 1 of 1 | 0 | 2.0 | 0"]
}

test "the table has each word's figures, for the chosen neighborhood and topic" {
  tab = open_study(small_study(), "Words")
  expect tab.is_visible("Money · 3 interviews")
  expect table_rows(tab) == [
    "ganji | 0.92 | 3 of 3 | 2 | 1.3 | 0",
    "doh | 0.50 | 2 of 3 | 1 | 1.5 | 1",
    "mullah | 0.17 | 1 of 3 | 0 | 3.0 | 1",
    "chapaa | 0.08 | 1 of 3 | 0 | 4.0 | 0",
    "soo | 0.00 | 0 of 3 | 0 | – | 1",
  ]
  tab.type("Neighborhood", "Dandora")
  expect table_rows(tab)[..2]
    == ["ganji | 1.00 | 1 of 1 | 1 | 1.0 | 0", "doh | 0.00 | 0 of 1 | 0 | – | 1"]
  tab.click("Buses")
  expect table_rows(tab) == ["nganya | 1.00 | 1 of 1 | 1 | 1.0 | 0"]
}

test "a word's sheet shows what each interview gave it, in the original spellings" {
  tab = open_study(small_study(), "Words")
  tab.click(role(:button, "doh"))
  expect tab.is_visible("Written as doh, dooh")
  expect tab.texts(css("dialog .score")) == ["0.50"]
  expect tab.texts(css(".transcript"))[0] == "Dooh, ganji, doh, mullah, chapaa"
  expect tab.texts(css("mark")) == ["Dooh", "doh", "[doh]"]
  expect tab.texts(css(".earned")) == ["1.00", "0.50", "prompted"]
}

test "the bubbles and the chart have the words that volunteers named, and no prompted ones" {
  var study = small_study()
  record(edit study, "Kibera", "a? b? c? d? e? f? doh")
  tab = open_study(study, "Words")
  expect tab.texts(css(".bubble .word")) == ["ganji", "doh", "mullah"]
  expect tab.texts(css(".bubble .figures"))[1] == "Score 0.41 · named by 3 of 4"
  expect tab.texts(css(".spread .word")) == ["ganji", "doh", "mullah", "chapaa"]
  expect tab.texts(css(".spread .cell")).chunks(6).list().map(row => row.join(","))
    == ["2,1,,,,", "1,1,,,,1", ",,1,,,", ",,,1,,"]
}

test "the chart and a word's sheet follow the chosen neighborhood" {
  tab = open_study(small_study(), "Words")
  tab.type("Neighborhood", "Kibera")
  expect tab.is_visible(role(:img, "ganji: 1 1st, 1 2nd, 0 3rd, 0 4th, 0 5th, 0 later"))
  tab.click(css(".bubble:nth-child(2)"))
  expect tab.texts(css(".headword, .earned")) == ["doh", "1.00", "0.50"]
  expect (tab.attribute(css("dialog .fill"), "style") else "").contains("75%")
}

test "a word counts once, whichever apostrophe it's typed with" {
  tab = open_pad("mang'aa doh mang‘aa mangʼaa")
  expect tab.texts(css(".repeat small")) == ["repeats no. 1", "repeats no. 1"]
  click_each(tab, "Finish interview;Records")
  expect tab.texts(css("tbody .wrap")) == ["mang'aa, doh, mang‘aa, mangʼaa"]
  tab.click("Words")
  expect table_rows(tab)
    == ["mang'aa | 1.00 | 1 of 1 | 1 | 1.0 | 0", "doh | 0.50 | 1 of 1 | 0 | 2.0 | 0"]
}
