import ./helpers { record }
import ./sample { sample_study }

test "a backup reads back as the same study" {
  expect read_backup(backup(sample_study()))?.study == sample_study()
}

test "other files, and damaged backups, are refused" {
  text = backup(sample_study())
  expect read_backup("\{}") is none
  expect read_backup(text[..500]) is none
  expect read_backup(text.replace(`"number":2,`, `"number":1,`)) is none
  expect read_backup(text.replace(`"id":2,`, `"id":1,`)) is none
  expect read_backup(text.replace(`"last_number":68`, `"last_number":5`)) is none
}

test "the spreadsheets have every spelling, and every score" {
  var study = Study()
  record(edit study, "Kibera", "Dooh doh soo?")
  record(edit study, "Ngara", "")
  study.merge(:money, "dooh", "doh")
  expect interviews_csv(study).replace(`"`, "").lines()[1..] == [
    "1,2027-01-08,money,Kibera,,Dooh,doh,1,false,false,Kibera,,1",
    "1,2027-01-08,money,Kibera,,doh,doh,1,false,true,Kibera,,1",
    "1,2027-01-08,money,Kibera,,soo,soo,2,true,false,Kibera,,1",
    "2,2027-01-08,money,Ngara,,,,,,,Ngara,,2",
  ]
  expect scores_csv(study).replace(`"`, "").lines()[1..]
    == ["money,doh,0.5000,1,1,0,2", "money,soo,0.0000,0,0,1,2"]
}

test "each figure has its own column in the sheet of scores" {
  var study = Study()
  for words in ["mat", "buu mat", "buu mat", "mat?", "mat? mat", ""] {
    record(edit study, "Kibera", words, topic: :buses)
  }

  expect scores_csv(study).starts_with("\u{feff}")
  expect scores_csv(study).replace(`"`, "").lines() == [
    "topic,word,score,named,said_first,prompted,interviews",
    "buses,mat,0.3333,3,1,2,6",
    "buses,buu,0.3333,2,2,0,6",
  ]
}

test "a neighborhood has one name in the sheet of interviews, and what was typed has a column too" {
  var study = Study()
  record(edit study, "Kibera", "doh")
  record(edit study, "kibera", "")
  expect interviews_csv(study).replace(`"`, "").lines() == [
    "interview,date,topic,neighborhood,volunteer,spelling,word,position,prompted,repeat,neighborhood_as_typed,interviewer,original_number",
    "1,2027-01-08,money,Kibera,,doh,doh,1,false,false,Kibera,,1",
    "2,2027-01-08,money,Kibera,,,,,,,kibera,,2",
  ]
}
