// Studies and backups that earlier versions of the page wrote.
import json
import test_tabs { css, open_tab }
import ./rules/study { Study }
import ./rules/study_files { read_backup }
import ./steps {
  add, backup_of, click_each, open_empty_study, open_phone, preview, records, restore, saved_study,
  scores, table_rows,
}

with test_tabs

// As the first version wrote a study, and then the one that added interviewers, the one that added
// stamps, and the one that added renames.
fn earlier_study(version: Int) -> Text {
  interviewer = if version >= 1 { `,"interviewer":"A"` } else { "" }
  stamp = if version >= 2 { `,"stamp":"s","added_from":7` } else { "" }
  deleted = if version >= 2 { `,"deleted":[{"number":3,"stamp":"t"}]` } else { "" }
  kind = if version >= 3 { `,"kind":"renamed"` } else { "" }
  about = `"details":{"topic":"money","neighborhood":"Kibera","volunteer":"","day":"2027-01-05"`
    + interviewer
    + "}"
  `{"interviews":[{"number":1,`
    + about
    + `,"entries":[{"id":1,"spelling":"dooh","is_prompted":false},{"id":2,"spelling":"soo","is_prompted":true}]`
    + stamp
    + `}],"open":{"number":2,`
    + about
    + `,"entries":[]},"merges":{"money":{"made":[{"variant":"dooh","word":"doh"`
    + kind
    + `}]},"friends":{"made":[]},"buses":{"made":[]}},"kept_apart":[{"topic":"money","first":"doh","second":"soo"}],"last_number":1`
    + deleted
    + "}"
}

test "what each earlier version saved or backed up opens, with the same results" {
  text = earlier_study(each(0..=3))
  tab = open_empty_study()
  tab.store(:unsent, "study", text)
  expect scores(tab) == "doh 1.00; soo 0.00" and tab.count(css(".unreadable")) == 0
  for ending in ["}", `,"is_sample":false}`] {
    expect read_backup(`{"slang_listing_study":` + text + ending)?.study
      == json.decode<Study>(text).converted()
  }
}

// It was saved when ‘ and ʼ each made a spelling of its own.
const with_apostrophes = """
  \{"interviews": [\{
    "number": 1,
    "details": \{"topic": "buses", "neighborhood": "Kibera", "day": "2027-01-07"},
    "entries": [
      \{"id": 1, "spelling": "ng‘anya"}, \{"id": 2, "spelling": "nganya"},
      \{"id": 3, "spelling": "ng'anya"}, \{"id": 4, "spelling": "mat"}
    ]
  }],
  "merges": \{"buses": \{"made": [
    \{"variant": "ng‘anya", "word": "nganya"}, \{"variant": "nganya", "word": "ng'anya"}
  ]}},
  "last_number": 1}
  """

test "an older study opens with its entries as typed, though its merges would now go round" {
  tab = open_tab("/#records")
  match each("backup", "study", "sample") {
    "backup" => restore(tab, `{"slang_listing_study": ` + with_apostrophes + "}")
    "study" => {
      tab.store(:unsent, "study", with_apostrophes)
      tab.click("Go to my own study")
    }
    else => tab.store(:unsent, "sample", with_apostrophes)
  }

  expect tab.texts(css("tbody .wrap")) == ["ng‘anya, nganya, ng'anya, mat"]
  click_each(tab, "Words;Buses")
  expect table_rows(tab)
    == ["nganya | 1.00 | 1 of 1 | 1 | 1.0 | 0", "mat | 0.50 | 1 of 1 | 0 | 2.0 | 0"]
  tab.click("Spellings")
  expect tab.texts(css(".merged .pair")) == ["ng'anya → nganya"]
}

test "an older study can be changed and saved, with no second copy to fill the storage" {
  tab = open_empty_study()
  tab.store(:unsent, "study", json.encode(json.decode<Study>(with_apostrophes)))
  tab.reload()
  click_each(tab, "Spellings;Unmerge ng'anya")
  tab.reload()
  tab.click("Words")
  expect tab.texts(css("tbody .word")) == ["ng'anya", "nganya", "mat"]
  expect tab.stored_keys(:unsent) == ["shows-sample", "study"]
}

test "a study from before stamps is saved with them, and with no second copy to fill the storage" {
  older = `{"interviews":[{"number":1,"details":{"topic":"money","neighborhood":"Kibera","volunteer":"","day":"2027-01-05"},"entries":[{"id":1,"spelling":"doh","is_prompted":false}]}],"merges":{"money":{"made":[]},"friends":{"made":[]},"buses":{"made":[]}},"kept_apart":[],"last_number":1}`
  tab = open_empty_study()
  tab.store(:unsent, "study", older)
  tab.reload()
  click_each(tab, "Records;Correct interview 1;Add ganji;Save changes")
  corrected = saved_study(tab).interviews[0]
  expect corrected.transcript() == "doh, ganji"
  expect corrected.origin() == json.decode<Study>(older).converted().interviews[0].origin()
  expect tab.stored_keys(:unsent) == ["shows-sample", "study"]
}

// Its interviews have no stamps, and are alike in all but their numbers.
pub const older_backup = """
  \{"slang_listing_study": \{"last_number": 2, "interviews": [
    \{"number": 1, "details": \{"topic": "money", "neighborhood": "Kibera", "day": "2027-01-05"},
      "entries": [\{"id": 1, "spelling": "doh"}]},
    \{"number": 2, "details": \{"topic": "money", "neighborhood": "Kibera", "day": "2027-01-05"},
      "entries": [\{"id": 1, "spelling": "doh"}]}
  ]}}
  """

test "an older backup's interviews count once, and stay the same through a correction" {
  set_time_limit(120s)
  (a, other) = (open_phone("A"), open_phone("B"))
  expect add(a, older_backup) == "2 new" and add(a, older_backup) == "2 already here"
  expect records(a) == "2  doh; 1  doh"
  a.click("Pad")
  expect a.value("Neighborhood") == ""
  restore(other, older_backup)
  click_each(other, "Correct interview 1;Add ganji;Save changes")
  expect preview(a, backup_of(other)) == "1 already here, 1 different"
}
