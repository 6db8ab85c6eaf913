import ./helpers { details, record, study_with_mbeca }
import ./ranking
import ./study_files { interviews_csv, scores_csv }

fn scores(study: Study) -> Text {
  ranking.rank(study.listings(:money)).map(it => "{it.word} {it.score().to_fixed(2)}").join(", ")
}

test "both spreadsheets have the new name, in its own topic" {
  var study = study_with_mbeca()
  expect rename(edit study, :money, "mbeca", " Mbesha ") == :renamed
  expect scores_csv(study).replace(`"`, "").lines()[1..] == [
    "money,ganji,0.5556,2,1,0,3",
    "money,doh,0.5000,2,1,0,3",
    "money,mbesha,0.4444,2,1,1,3",
    "friends,beshte,1.0000,1,1,0,1",
    "friends,mbeca,0.5000,1,0,0,1",
  ]
  rows = interviews_csv(study).replace(`"`, "").lines().filter(row => row.contains(",mbeca,"))
  expect rows.map(row => row.split(',').list()[6]) == ["mbesha", "mbesha", "mbesha", "mbeca"]
}

test "a name is tidied as a typed word is" {
  var study = study_with_mbeca()
  rename(edit study, :money, "mbeca", "\u{a0}Mbe’sha   ZETU ")
  expect scores(study).ends_with(", mbe'sha zetu 0.44")
  before = copy study
  expect rename(edit study, :money, "mbe'sha zetu", "MBEʼSHA  zetu ") == :unchanged
  expect study == before
}

test "a name that's refused changes nothing" {
  var study = study_with_mbeca()
  study.merge(:money, "dooh", "doh")
  study.keep_apart(KeptApart(:money, "doh", "mbeca"))
  rename(edit study, :money, "ganji", "ganjii")
  before = copy study
  (typed, reason) = each(
    ("", Refusal.blank),
    (" \u{a0}\t", Refusal.blank),
    ("mbesha?", Refusal.question),
    ("mbesha ? ", Refusal.question),
    ("mbeca?", Refusal.question),
    ("Dooh", Refusal.is_taken("dooh", "doh")),
    ("ganji", Refusal.is_taken("ganji", "ganjii")),
    ("doh", Refusal.joins(KeptApart(:money, "doh", "mbeca"))),
  )
  expect rename(edit study, :money, "mbeca", typed) == :refused(reason) and study == before
}

test "a name that's another word merges the two, and unmerging undoes that exactly" {
  var study = study_with_mbeca()
  expect rename(edit study, :money, "mbeca", "doh") == :merged
  expect scores(study) == "doh 0.67, ganji 0.50"
  study.unmerge(:money, "mbeca")
  expect study == study_with_mbeca()
}

test "a word on the pad is another word, and one in another topic isn't" {
  var study = study_with_mbeca()
  topic = each(Topic.money, Topic.buses)
  study.start(details("Ngara", topic), "stamp")
  study.change_open(open => open.add("Mbesha"))
  expect rename(edit study, :money, "doh", "beshte") == :renamed
  expect (rename(edit study, :money, "mbeca", "mbesha") == :merged) == (topic == :money)
}

test "a name that was in use for a while stays with its word" {
  var study = study_with_mbeca()
  rename(edit study, :money, "mbeca", "mbesha")
  record(edit study, "Dandora", "mbesha")
  expect rename(edit study, :money, "mbesha", "mbeca") == :renamed
  expect scores(study) == "mbeca 0.58, ganji 0.42, doh 0.38"
}

test "a pair that's kept apart isn't proposed again under a new name" {
  var study = Study()
  record(edit study, "Kibera", "mula mullah")
  if each(false, true) { study.keep_apart(KeptApart(:money, "mula", "mullah")) }
  rename(edit study, :money, "mula", "mulla")
  expect study.proposals(:money).size == 1 - study.kept_apart.size
}

test "a name that went to the wrong word can go to the right one, unless it has been used since" {
  var study = study_with_mbeca()
  rename(edit study, :money, "doh", "mbesha")
  use = each("", "tapped", "merged into", "kept apart")
  match use {
    "tapped" => record(edit study, "Ngara", "mbesha")
    "merged into" => study.merge(:money, "ganji", "mbesha")
    "kept apart" => study.keep_apart(KeptApart(:money, "ganji", "mbesha"))
    else => {}
  }

  rename(edit study, :money, "mbesha", "doh")
  outcome = rename(edit study, :money, "mbeca", "mbesha")
  if use.is_empty() {
    expect outcome == :renamed and scores(study) == "ganji 0.56, doh 0.50, mbesha 0.44"
  } else {
    expect outcome == :refused(:is_taken("mbesha", "doh"))
  }
}

test "a name passes on though its word's other old names are in use" {
  var study = study_with_mbeca()
  for (word, name) in [("doh", "mbesha"), ("mbesha", "dough")] {
    rename(edit study, :money, word, name)
  }

  expect rename(edit study, :money, "mbeca", "mbesha") == :renamed
  expect scores(study) == "ganji 0.56, dough 0.50, mbesha 0.44"
}

test "a pair that has been merged since doesn't pass to another word with its name" {
  var study = study_with_mbeca()
  rename(edit study, :money, "doh", "mbesha")
  study.keep_apart(KeptApart(:money, "ganji", "mbesha"))
  rename(edit study, :money, "mbesha", "doh")
  study.merge(:money, "ganji", "doh")
  expect rename(edit study, :money, "mbeca", "mbesha") == :renamed
  study.unmerge(:money, "ganji")
  expect study.still_apart(:money) == [KeptApart(:money, "doh", "ganji")]
}
