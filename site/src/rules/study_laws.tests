// The claims cover only the calls that return, so these show that each law has real cases.
import ./helpers { details, record }

// The pad has "dooh, [soo], ganji, Doh", in which Doh is a repeat by way of a merge.
fn mid_interview() -> Study {
  var study = Study()
  record(edit study, "Dandora", "ganji")
  study.merge(:money, "dooh", "doh")
  study.start(details("Kibera"), "stamp")
  for typed in ["dooh", "soo", "ganji", "Doh"] {
    study.change_open(open => open.add(typed, is_prompted: typed == "soo"))
  }

  study
}

fn scores(rows: [Standing]) -> Text {
  rows.map(row => "{row.word} {row.score().to_fixed(2)}").join(", ")
}

test "a new word changes the scores, unless it's a prompt or a merged repeat" {
  (typed, is_prompted, expected) = each(
    ("mbao", false, "doh 1.00, ganji 0.50, mbao 0.25, soo 0.00"),
    ("mbao", true, "doh 1.00, ganji 0.33, mbao 0.00, soo 0.00"),
    ("doh", false, "doh 1.00, ganji 0.33, soo 0.00"),
  )
  rankings = adding(mid_interview(), typed, is_prompted, :money, "Kibera")
  expect scores(rankings.plain) == "doh 1.00, ganji 0.33, soo 0.00"
  expect scores(rankings.changed) == expected
}

test "marking a variant takes its word's score, though another spelling comes later" {
  rankings = marking(mid_interview(), 1, :money, "")
  expect scores(rankings.plain) == "ganji 0.67, doh 0.50, soo 0.00"
  expect scores(rankings.changed) == "ganji 0.67, doh 0.00, soo 0.00"
}

test "a prompt in mid-list held back the word after it, and a repeat did nothing" {
  expect scores(removing(mid_interview(), 1, :money, "Kibera").changed) == "doh 1.00, ganji 0.50"
  expect scores(removing(mid_interview(), 3, :money, "Kibera").changed)
    == "doh 1.00, ganji 0.33, soo 0.00"
}
