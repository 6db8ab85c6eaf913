// Which interviews are the same one, in studies from before stamps and since.
import json
import ./helpers { details, record }
import ./interview { Origin }
import ./study { Study }
import ./study_files

const older_interview = """
  \{"number": 1,
  "details": \{"topic": "money", "neighborhood": "Kibera", "volunteer": "V1", "day": "2027-01-05"},
  "entries": [\{"id": 1, "spelling": "doh"}, \{"id": 2, "spelling": "ganji", "is_prompted": true}]}
  """

fn read_older(finished: Str, open: Str = "null") -> Study {
  text = `{"slang_listing_study": {"last_number": 9, "interviews": [`
    + finished
    + `], "open": `
    + open
    + "}}"
  study_files.read_backup(text)?.study else panic("it has to open")
}

fn origin_of(older: Str) -> Origin { read_older(older).interviews[0].origin() }

// Studies that have been read already keep this stamp, so it must never change.
expect origin_of(older_interview) == Origin { number: 1, stamp: "wTXcK2n+IC4YWCcp" }

test "two older interviews are the same just if their numbers, details and entries are equal" {
  (was, now, is_same) = each(
    (`"id": 2`, `"id": 7`, true),
    (`"number": 1`, `"number": 2`, false),
    ("money", "buses", false),
    ("Kibera", "kibera", false),
    ("V1", "V2", false),
    (`Kibera", "volunteer": "V1`, `KiberaV", "volunteer": "1`, false),
    ("01-05", "01-06", false),
    ("doh", "Doh", false),
    ("true", "false", false),
    (`{"id": 1, "spelling": "doh"}, `, "", false),
  )
  expect older_interview.contains(was)
  expect (origin_of(older_interview.replace(was, now)) == origin_of(older_interview)) == is_same
}

test "an older interview stays the same through a correction, even one that was already begun" {
  begun = older_interview.replace("doh", "dooh")
  var study = if each(false, true) {
    read_older(older_interview)
  } else {
    read_older(older_interview, begun)
  }

  study.reopen(1)
  study.change_open(open => open.add("mullah"))
  study.finish()
  again = study_files.read_backup(study_files.backup(study))?.study else panic("it's a backup")
  expect again.interviews.map(it => it.origin()) == [origin_of(older_interview)]
}

test "an older interview that was unfinished is stamped as it was first read" {
  var study = read_older("", open: older_interview)
  study.change_open(open => open.add("mullah"))
  study.finish()
  expect study.converted().interviews.map(it => it.origin()) == [origin_of(older_interview)]
}

test "a deletion is remembered, and none of what the volunteer said" {
  var study = read_older(older_interview)
  study.delete(1)
  expect study.deleted == [origin_of(older_interview)]
  expect not ["Kibera", "V1", "doh", "ganji"].any(text => json.encode(study).contains(text))
}

test "a backup is refused if it has one interview twice, or another under the pad's number" {
  var study = Study()
  for _ in 0..2 { record(edit study, "Kibera", "doh") }
  study.start(details("Kibera"), "other")
  text = study_files.backup(study)
  expect study_files.read_backup(text) is not none
  expect study_files.read_backup(text.replace(`"number":2,`, `"number":2,"added_from":1,`)) is none
  expect study_files.read_backup(text.replace(`"number":3,`, `"number":2,`)) is none
}
