import test_tabs { css, open_tab }
import ../rules/helpers { record }
import ../rules/study { Study }
import ../steps { open_study, table_rows }

with test_tabs

fn three_places() -> Study {
  var study = Study()
  for _ in 0..4 { record(edit study, "Kibera", "chapaa doh ganji?") }
  for words in ["ganji", "ganji", "ganji", "doh ganji", "doh ganji"] {
    record(edit study, "Dandora", words)
  }

  record(edit study, "Ngara", "ganji mullah")
  study
}

test "one neighborhood has nothing to be compared with, however it's capitalized" {
  var study = Study()
  for name in ["Kibera", "kibera"] { record(edit study, name, "doh") }
  tab = open_study(study, "Places")
  expect tab.has_text(css(".empty"), "So far there’s only Kibera.")
}

test "each neighborhood has its signature words and its column of scores" {
  tab = open_study(three_places(), "Places")
  expect tab.texts(css(".signature h3, .marker > *, .marker.muted")) == [
    "Dandora", "ganji", "5 of 5 here, 1 of 5 elsewhere", "Could be chance",
    "Kibera", "chapaa", "4 of 4 here, 0 of 6 elsewhere",
    "doh", "4 of 4 here, 2 of 6 elsewhere", "Could be chance",
    "Ngara", "No word stands out yet.",
  ]
  expect tab.texts(css("thead th")) == ["Word", "Overall", "Dandora", "Kibera", "Ngara"]
  expect table_rows(tab) == [
    "ganji | 0.50 | 0.80 | – | 1.00",
    "doh | 0.40 | 0.40 | 0.50 | –",
    "chapaa | 0.40 | – | 1.00 | –",
    "mullah | 0.05 | – | – | 0.50",
  ]
}

test "two neighborhoods are drawn side by side, with a star on the clear differences" {
  tab = open_study(three_places(), "Places")
  expect tab.texts(css(".gap .word")) == ["ganji ★", "doh", "chapaa ★"]
  expect tab.texts(css(".left .figure")) == ["0.80 (5 of 5)", "0.40 (2 of 5)", "0.00 (0 of 5)"]
  expect tab.texts(css(".right .figure")) == ["0.00 (0 of 4)", "0.50 (4 of 4)", "1.00 (4 of 4)"]
  expect (tab.attribute(css(".gap:first-child .left .bar"), "style") else "").contains("80%")
  expect tab.texts(css(".behind .figure")) == ["0.00 (0 of 4)", "0.40 (2 of 5)", "0.00 (0 of 5)"]
}

test "a neighborhood is compared with everywhere else, and never with itself" {
  tab = open_study(three_places(), "Places")
  tab.type("Compare", "Kibera")
  expect tab.value("Against") == ""
  expect tab.texts(css(".overlap span")) == ["1 only here", "1 word shared", "2 only here"]
  expect tab.texts(css(".right .figure"))
    == ["0.00 (0 of 6)", "0.33 (2 of 6)", "0.08 (1 of 6)", "0.83 (6 of 6)"]
}

test "the sample's signature words each belong to one place, and say if they could be chance" {
  tab = open_tab("/#places")
  expect tab.texts(css(".signature :is(h3, .word, .badge)")).join(", ")
    == [
      "Buruburu, cheddar, mullah, Could be chance, thao, Could be chance",
      "Dandora, keroma, mbesha",
      "Eastleigh, ankara, pesa, doo, Could be chance",
      "Kibera, mavumba, chapa, Could be chance, munde, Could be chance",
    ].join(", ")
}

test "a word that four of four name could be chance, and one that five of five name is firm" {
  (people, label) = each((4, ", Could be chance"), (5, ""))
  var study = Study()
  for _ in 0..people {
    record(edit study, "Kibera", "doh")
    record(edit study, "Dandora", "ganji")
  }

  expect open_study(study, "Places").texts(css(".signature :is(h3, .word, .badge)")).join(", ")
    == "Dandora, ganji{label}, Kibera, doh{label}"
}

test "the signature rule takes one sentence, and the full rule is a tap away" {
  tab = open_tab("/#places")
  expect tab.is_visible("Words that come to mind more readily in one neighborhood than elsewhere.")
  expect not tab.screen().contains("Named by two or more people here")
  tab.click("The full rule")
  expect tab.screen().contains("Named by two or more people here")
}

test "a neighborhood is one place, whichever apostrophe it's typed with" {
  var study = Study()
  for name in ["Ng‘ando", "Ng'ando", "Ngʼando", "Ng’ando"] { record(edit study, name, "doh") }
  expect open_study(study, "Places").has_text(css(".empty"), "So far there’s only Ng‘ando.")
}
