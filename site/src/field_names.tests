// The names of the fields in a saved study or a backup.
import json
import test_tabs { css }
import ./rules/helpers { details, record }
import ./rules/study { KeptApart, Study }
import ./rules/study_files { backup, read_backup }
import ./steps { open_empty_study, scores }

// It has something in every field.
fn full_study() -> Study {
  var study = Study(), theirs = Study()
  record(edit study, "Kibera", "soo")
  study.delete(1)
  record(edit theirs, "Ngara", "doh?")
  study.add(theirs.interviews[0])
  study.merge(:money, "dooh", "doh")
  study.kept_apart.push(KeptApart(:money, "doh", "doo"))
  study.start(details("Kibera"), "other")
  study.add_word("ganji", false)
  study
}

// The text with one field's name misspelled, for each field at any depth.
fn misspellings(text: Str) -> List<Text> {
  var found = List<Text>()
  for at in 0..text.size {
    if text[at..].starts_with(`":`) { found.push("{text[..at]}x{text[at..]}") }
  }

  found
}

test "a backup is refused, whichever field's name is damaged" {
  file = backup(full_study())
  expect read_backup(file)?.study == full_study() and misspellings(file).size > 40
  for damaged in misspellings(file) { expect read_backup(damaged) is none }
}

test "a saved study gets a warning, whichever field's name is damaged" with test_tabs {
  set_time_limit(120s)
  tab = open_empty_study()
  text = json.encode(full_study())
  for damaged in misspellings(text) {
    for stored in [damaged, text] {
      tab.store(:unsent, "study", stored)
      expect tab.count(css(".unreadable")) == Int(stored == damaged)
    }
  }
}

// As the first version wrote a study, and then the one that added interviewers, the one that added
// stamps, and the one that added renames.
fn earlier_study(version: Int) -> Text {
  interviewer = if version >= 1 { `,"interviewer":"A"` } else { "" }
  stamp = if version >= 2 { `,"stamp":"s","added_from":7` } else { "" }
  deleted = if version >= 2 { `,"deleted":[{"number":3,"stamp":"t"}]` } else { "" }
  kind = if version >= 3 { `,"kind":"renamed"` } else { "" }
  about = `"details":{"topic":"money","neighborhood":"Kibera","volunteer":"","day":"2027-01-05"`
    + interviewer
    + "}"
  `{"interviews":[{"number":1,`
    + about
    + `,"entries":[{"id":1,"spelling":"dooh","is_prompted":false},{"id":2,"spelling":"soo","is_prompted":true}]`
    + stamp
    + `}],"open":{"number":2,`
    + about
    + `,"entries":[]},"merges":{"money":{"made":[{"variant":"dooh","word":"doh"`
    + kind
    + `}]},"friends":{"made":[]},"buses":{"made":[]}},"kept_apart":[{"topic":"money","first":"doh","second":"soo"}],"last_number":1`
    + deleted
    + "}"
}

test "what each earlier version saved or backed up opens, with the same results" with test_tabs {
  text = earlier_study(each(0..=3))
  tab = open_empty_study()
  tab.store(:unsent, "study", text)
  expect scores(tab) == "doh 1.00; soo 0.00" and tab.count(css(".unreadable")) == 0
  for ending in ["}", `,"is_sample":false}`] {
    expect read_backup(`{"slang_listing_study":` + text + ending)?.study
      == json.decode<Study>(text).converted()
  }
}
