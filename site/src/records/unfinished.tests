// Restoring a backup that has an unfinished interview on its pad.
import json
import test_tabs { BrowserTab }
import ../rules/helpers { record }
import ../rules/study { Study }
import ../rules/study_files
import ../steps {
  add, backup_of, click_each, open_phone, restore, saved, scores, start, type_words,
}

with test_tabs

fn is_told(tab: BrowserTab) -> Bool {
  tab.screen().contains("An unfinished interview is on the pad.")
}

fn finish_with(tab: BrowserTab, words: Str) {
  tab.click("Pad")
  type_words(tab, words)
  tab.click("Finish interview")
}

test "an interview that was backed up with no words is a separate one where it's restored" {
  set_time_limit(120s)
  (a, b) = (open_phone("A"), open_phone("B"))
  start(a, "Kibera")
  restore(b, backup_of(a))
  was_told = is_told(b)
  click_each(b, "Pad;Edit details")
  b.type("Neighborhood", "Dandora")
  b.click("Save details")
  finish_with(b, "chapaa mullah")
  finish_with(a, "doh ganji")
  file = backup_of(b)
  expect add(a, file) == "1 new"
  expect scores(a) == "chapaa 0.50; doh 0.50; ganji 0.25; mullah 0.25"
  expect add(a, file) == "1 already here" and was_told
}

test "an interview that was backed up with a word stays the same one" {
  set_time_limit(120s)
  (a, b) = (open_phone("A"), open_phone("B"))
  start(a, "Kibera")
  type_words(a, "doh")
  restore(b, backup_of(a))
  expect is_told(b)
  for tab in [a, b] { finish_with(tab, "ganji") }
  expect add(a, backup_of(b)) == "1 already here" and scores(a) == "doh 1.00; ganji 0.50"
}

test "a finished interview with no words isn't unfinished, even while it's being corrected" {
  var study = Study()
  record(edit study, "Kibera", "")
  if each(false, true) { study.reopen(1) }
  tab = open_phone("B")
  restore(tab, study_files.backup(study))
  expect saved(tab) == json.encode(study) and not is_told(tab)
}
