import test_tabs { css, open_tab }
import ../rules/helpers { record }
import ../rules/study { Study }
import ../steps { open_study }

with test_tabs

fn six_interviews() -> Study {
  var study = Study()
  for words in ["doh ganji", "doh soo?", "doh", "doh dooh"] { record(edit study, "Dandora", words) }
  for words in ["ganji mullah", "mbao"] { record(edit study, "Kibera", words) }
  study
}

test "the curve, the figures and the lists show what each interview added" {
  tab = open_study(six_interviews(), "Growth")
  expect tab.texts(css(".summary h2")) == ["Slowing down"]

  // The estimate is ten terms, from 3/6, that each are 15/17 of the one before.
  expect tab.texts(css(".summary dd")) == ["5", "3", "3", "≈ 3"]
  expect (tab.attribute(css("polyline.forecast"), "points") else "").ends_with(" 16,8.03")
  expect tab.attribute(css("polyline.known"), "points") == "0,0 1,2 2,2 3,2 4,3 5,4 6,5"
  for at, added in [2, 0, 0, 1, 1, 1] {
    expect tab.attribute(css(".plot rect:nth-of-type({at + 1})"), "height") == "{added}"
  }

  expect tab.attribute(css(".tips :nth-child(5)"), "data-tip") == "Kibera: mullah"
  expect tab.texts(css(".level span")) == ["0", "2", "4", "6", "8", "10"]
  expect tab.attribute(css(".plot svg"), "viewBox") == "0 0 16 10"
  expect tab.texts(css(".arrivals .word")) == ["mbao", "mullah", "dooh", "doh, ganji"]
  expect tab.texts(css(".prospects :is(strong, small)")) == [
    "Kibera",
    "3 words from 2 interviews, and about 1.5 new in the next",
    "Dandora",
    "3 words from 4 interviews, and about 0.5 new in the next",
  ]
}

test "a merged spelling is no longer a new word" {
  tab = open_study(six_interviews(), "Growth")
  tab.click("review 1 possible variant")
  tab.click("Merge dooh into doh")
  tab.click("Growth")
  expect not tab.has_text(css("main"), "possible variant")
  expect tab.attribute(css("polyline.known"), "points") == "0,0 1,2 2,2 3,2 4,2 5,3 6,4"
}

test "one interview gets no forecast" {
  var study = Study()
  record(edit study, "Kibera", each("", "doh"))
  tab = open_study(study, "Growth")
  expect tab.texts(css(".summary h2")) == ["Too early to say"]
  expect tab.count(css(".forecast")) == 0 and tab.count(css(".summary dd")) == 3
}

test "a keyboard can find out which words an early interview brought" {
  var study = Study()
  for word in ["doh", "ganji", "mullah", "mbao", "soo"] { record(edit study, "Kibera", word) }
  tab = open_study(study, "Growth")
  expect tab.is_visible("Earlier arrivals") and not tab.is_visible("doh")
  tab.press_in("Earlier arrivals", "enter")
  expect tab.is_visible("doh") and tab.is_visible("Interview 1 · Kibera")
}

test "all that the curve's tooltips say of new words is in the lists too" {
  size = each(0, 1, 4, 5, 9)
  var study = Study()
  record(edit study, "Ngara", "soo?")
  for at in 0..size {
    for words in ["a{at} b{at}", "a0"] { record(edit study, "Place {at}", words) }
  }

  tab = open_study(study, "Growth")
  for summary in tab.texts(css("summary")) { tab.press_in(summary, "enter") }
  tips = List.filled_by(study.interviews.size, at => {
    tab.attribute(css(".tips :nth-child({at + 1})"), "data-tip") else panic("it has a tip")
  })

  (words, sources) = (tab.texts(css(".arrivals .word")), tab.texts(css(".arrivals small")))
  listed = List.filled_by(words.size, at => "{sources[at].cut_text(" · ").1 else ""}: {words[at]}")
  expect listed.reversed() == tips.filter(tip => not tip.ends_with("nothing new"))
}

test "interviews are taken by date, and by number within a day" {
  var study = Study()
  for (day, words) in [(20, "doh soo"), (9, "doh ganji"), (9, "ganji mbao"), (3, "mullah")] {
    record(edit study, "Kibera", words, day: day)
  }

  tab = open_study(study, "Growth")
  expect tab.texts(css(".arrivals :is(.word, small)")) == [
    "soo", "Interview 1 · Kibera",
    "mbao", "Interview 3 · Kibera",
    "doh, ganji", "Interview 2 · Kibera",
    "mullah", "Interview 4 · Kibera",
  ]
}

test "the last five are the latest by date, overall and in a neighborhood" {
  var study = Study()
  for _ in 0..5 { record(edit study, "Kibera", "doh ganji", day: 3) }
  for _ in 0..2 { record(edit study, "Kibera", "doh ganji soo mbao", day: 2) }
  tab = open_study(study, "Growth")
  expect tab.texts(css(".summary h2, .prospects .badge")) == ["Leveled off", "Leveled off"]
}

test "the sample's growth is as it was when interviews were taken by number" {
  (topic, totals) = each(
    (
      "Money",
      "0 5 9 12 16 17 17 17 17 18 18 18 18 18 18 18 18 19 19 19 19 19 19 20 20 20 20 20 21 21 21 21 21",
    ),
    ("Friends", "0 4 6 10 13 15 17 18 20 21 22 22 22 23 23 23 23 23 23 24 24 24 24 24 24"),
    ("Buses", "0 5 9 10 13 16 18 19 19 20 21 22 24"),
  )
  tab = open_tab("/#growth")
  tab.click(topic)
  points = tab.attribute(css("polyline.known"), "points") else ""
  expect points.words().list().map(point => "{point.cut(',').1 else ""}").join(" ") == totals
}
