import test_tabs { css, open_tab, role }
import ../rules/helpers { record, study_with_mbeca }
import ../rules/study { Study }
import ../steps {
  backup_of, click_each, open_empty_study, open_study, restore, saved, scores, spoken, start,
  table_rows, type_words,
}

with test_tabs

fn two_interviews() -> Study {
  var study = Study()
  record(edit study, "Kibera", "Dooh ganji doh soo?")
  record(edit study, "Dandora", "nganya", topic: :buses)
  study.merge(:money, "dooh", "doh")
  study
}

test "the records keep the original spellings, newest first" {
  expect table_rows(open_study(two_interviews(), "Records")) == [
    "2 | Jan 8, 2027 | Buses | Dandora |  |  | nganya | ",
    "1 | Jan 8, 2027 | Money | Kibera |  |  | Dooh, ganji, doh, [soo] | ",
  ]
}

test "a corrected interview is scored again, and only once" {
  tab = open_study(two_interviews(), "Records")
  click_each(tab, "Correct interview 1;I suggested ganji;Save changes;Words")
  expect table_rows(tab)[..2]
    == ["doh | 1.00 | 1 of 1 | 1 | 1.0 | 0", "ganji | 0.00 | 0 of 1 | 0 | – | 1"]
}

test "a correction can't push an unfinished interview off the pad" {
  tab = open_study(two_interviews(), "Pad")
  start(tab, "Ngara")
  type_words(tab, "mbao")
  click_each(tab, "Records;Correct interview 1")
  expect tab.is_visible("Interview 3 is on the pad. Finish or discard it first.")
  tab.click("Pad")
  expect spoken(tab) == ["mbao"]
}

test "a deletion is asked about, and can be undone" {
  tab = open_study(two_interviews(), "Records")
  click_each(tab, "Delete interview 2;Cancel;Delete interview 1;Delete")
  expect tab.texts(css("tbody .wrap")) == ["nganya"]
  tab.click("Undo")
  expect tab.is_visible("All topics · 2 interviews")
}

test "restoring a backup brings back an interview that was deleted since" {
  tab = open_study(study_with_mbeca(), "Records")
  file = backup_of(tab)
  click_each(tab, "Delete interview 2;Delete")
  expect scores(tab) == "ganji 0.50; mbeca 0.50; doh 0.25"
  restore(tab, file)
  tab.click("Replace it")
  expect scores(tab) == "ganji 0.56; doh 0.50; mbeca 0.44"
}

test "an interview that another tab has changed unheard isn't deleted" {
  tab = open_study(two_interviews(), "Records")
  tab.store(:unsent, "study", saved(tab).replace("nganya", "mathree"), is_heard: false)
  click_each(tab, "Delete interview 2;Delete")
  expect tab.texts(css("tbody .wrap")) == ["mathree", "Dooh, ganji, doh, [soo]"]
}

test "a backup carries a study and its merges to another device" {
  laptop = open_study(two_interviews(), "Records")
  phone = open_tab("/#records", browser: "phone")
  restore(phone, backup_of(laptop))
  expect phone.is_visible("Restored 2 interviews.")
  expect saved(phone) == saved(laptop)
  phone.click("Look at the sample study")
  expect phone.is_visible("All topics · 68 interviews")
}

test "a study is replaced only by a real backup, after asking" {
  tab = open_study(two_interviews(), "Records")
  restore(tab, `{"name": "something else"}`)
  expect tab.is_visible("That file isn’t a backup from this page, or it’s damaged.")
  restore(tab, `{"slang_listing_study": {}}`)
  tab.click("Cancel")
  expect tab.is_visible("All topics · 2 interviews")
}

test "each export downloads its own sheet" {
  tab = open_study(two_interviews(), "Records")
  click_each(tab, "Export;Interviews, as CSV;Export;Scores, as CSV")
  expect tab.downloads().map(file => "{file.name} {file.text().lines().size}")
    == ["sheng-interviews.csv 6", "sheng-scores.csv 5"]
}

test "trying Back up and Restore in the sample puts nothing made up in one's own study" {
  tab = open_tab("/#records")
  restore(tab, backup_of(tab))
  expect tab.is_visible("A made-up sample.")
  tab.click("Go to my own study")
  expect tab.is_visible("All topics · 0 interviews")
}

test "a backup goes back into the study that it came from, and leaves the other alone" {
  is_of_sample = each(false, true)
  is_restored_in_sample = each(false, true)
  tab = open_study(two_interviews(), "Records")
  (source, other) = if is_of_sample { ("sample", "study") } else { ("study", "sample") }
  if is_of_sample { tab.click("Look at the sample study") }
  (file, rows) = (backup_of(tab), table_rows(tab))

  // The newest goes, so that the restore has something to bring back.
  click_each(tab, "Delete interview {if is_of_sample { 68 } else { 2 }};Delete")
  if is_restored_in_sample != is_of_sample {
    tab.click(if is_of_sample { "Go to my own study" } else { "Look at the sample study" })
  }

  (shortened, untouched) = (tab.stored(:unsent, source), tab.stored(:unsent, other))
  restore(tab, file)
  if tab.is_visible("Replace your own study?") { tab.click("Replace it") }
  expect tab.stored(:unsent, other) == untouched and tab.stored(:unsent, source) != shortened
  expect table_rows(tab) == rows and tab.is_visible("A made-up sample.") == is_of_sample
}

test "the records and their sheet say who the interviewer was, and the records filter by it" {
  tab = open_empty_study()
  for (interviewer, word) in [(" Amina  W ", "doh"), ("", "ganji"), ("Brian", "mullah")] {
    tab.type("Interviewer", interviewer)
    start(tab, "Kibera")
    click_each(tab, "Add {word};Finish interview")
  }

  click_each(tab, "Records;Export;Interviews, as CSV")
  expect tab.downloads()[0]
      .text()
      .replace(`"`, "")
      .lines()
      .map(row => "{row.split(',').list()[11]}")
    == ["interviewer", "Amina W", "", "Brian"]
  expect table_rows(tab).size == 3
  tab.click("Filter by Interviewer")
  tab.click("Amina W")
  expect table_rows(tab) == ["1 | Mar 1, 2027 | Money | Kibera |  | Amina W | doh | "]
}

test "on a phone, an interview's Delete doesn't cover its Correct" {
  tab = open_study(two_interviews(), "Records")
  tab.resize(390, 800)
  expect not tab.bounding_box("Correct interview 2")
    .overlaps(tab.bounding_box("Delete interview 2"))
}

test "on a tablet, the interviewer's column doesn't push an interview's buttons out of sight" {
  tab = open_tab("/#records")
  tab.resize(780, 800)
  delete = tab.bounding_box("Delete interview 68")
  expect delete.x + delete.width < 780.0
}
