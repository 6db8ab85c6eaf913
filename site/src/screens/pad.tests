import json
import test_tabs { css, open_blank_tab, open_tab, role, wait }
import ../rules/helpers
import ../rules/study { Study }
import ../steps {
  click_each, open_empty_study, open_pad, open_study, saved, saved_study, spoken, start, type_words,
}

with test_tabs

test "an interview needs a neighborhood and a date" {
  tab = open_empty_study()
  start(tab, "  ")
  expect tab.is_visible("Say which neighborhood this volunteer is from.")
  tab.type("Date", "")
  start(tab, "Kibera")
  expect tab.is_visible("Give the date of the interview.")
}

test "words are listed in the order spoken, with repeats and prompts set apart" {
  tab = open_pad("doh ganji Doh")
  tab.click("I suggested it")
  type_words(tab, "mullah")
  tab.click("They said it")
  type_words(tab, "mullah chapaa")
  tab.press("enter")
  expect spoken(tab) == ["doh", "ganji", "Doh", "mullah", "mullah", "chapaa"]
  expect tab.texts(css(".position")) == ["1", "2", "–", "3", "–", "4"]
  expect tab.texts(css(".repeat small")) == ["repeats no. 1", "repeats no. 3"]
  expect tab.texts(css(".tally")) == ["3 named, 1 prompted"]
}

test "a word can be marked, unmarked or removed afterward, and the pad outlasts a reload" {
  tab = open_pad("doh ganji mullah")
  click_each(tab, "I suggested doh;I suggested mullah;I suggested doh;Remove ganji")
  tab.reload()
  expect spoken(tab) == ["doh", "mullah"]
  expect tab.texts(css(".spoken.prompted .word")) == ["mullah"]
}

test "the next interview keeps the place and the topic, but not the volunteer or who is speaking" {
  tab = open_empty_study()
  tab.click("Buses")
  tab.type("Volunteer", "V7")
  start(tab, "Kibera")
  expect tab.is_visible("Interview 1 · Kibera · V7")
  tab.click("I suggested it")
  type_words(tab, "nganya")
  tab.click("Finish interview")
  tab.click("Start interview")
  expect tab.is_visible("Interview 2 · Kibera")
  expect tab.is_visible("“Name every word you know for a bus.”")
  type_words(tab, "mathree")
  expect tab.texts(css(".tally")) == ["1 named, 0 prompted"]
}

test "it asks before saving an empty interview, or discarding a full one" {
  tab = open_pad()
  tab.click("Finish interview")
  tab.click("Cancel")
  type_words(tab, "doh")
  tab.click("Discard")
  tab.click("Cancel")
  expect spoken(tab) == ["doh"]
  tab.click("Discard")
  tab.click("Discard it")
  start(tab, "Dandora")
  expect tab.is_visible("Interview 1 · Dandora") and spoken(tab).is_empty()
}

test "two tabs share the pad, and a late answer in one can't discard the other's next interview" {
  first = open_pad()
  second = open_tab("/")
  type_words(first, "doh")
  type_words(second, "ganji")
  expect spoken(first) == ["doh", "ganji"]
  first.click("Discard")
  second.click("Finish interview")
  start(second, "Dandora")
  type_words(second, "mullah")
  first.click("Discard it")
  expect spoken(second) == ["mullah"]
}

test "a half-typed word isn't dropped without asking" {
  tab = open_pad()
  expect tab.is_focused("Word")
  type_words(tab, "doh")
  tab.type("Word", "gan")
  tab.click("Finish interview")
  tab.click("Go back")
  expect tab.value("Word") == "gan"
  tab.click("Finish interview")
  tab.click("Finish without it")
  expect tab.is_visible("Interview 1 is saved.")
}

test "a typed word becomes a tile and a completion in the next interview" {
  tab = open_pad("Ankara")
  tab.click("Finish interview")
  tab.click("Start interview")
  expect tab.texts(css(".tile .word")) == ["ankara", "chapaa", "doh", "ganji", "mkwanja", "mullah"]
  tab.click("Add ganji")
  tab.type("Word", "ank")
  tab.click(role(:option, "ankara"))
  type_words(tab, "ank mullah?")
  tab.click("I suggested it")
  tab.click("Add doh")
  expect spoken(tab) == ["ganji", "ankara", "ank", "mullah", "doh"]
  expect tab.texts(css(".tile .order")) == ["2", "5", "1", "4"]
  expect tab.texts(css(".tile.prompted .word")) == ["doh", "mullah"]
}

test "a word that was caught late can be moved to its place" {
  tab = open_pad("doh ganji mullah")
  tab.press_in("Move mullah", "space")
  for key in ["up", "up", "space"] { tab.press(key) }
  tab.reload()
  expect spoken(tab) == ["mullah", "doh", "ganji"]
}

test "an interview that was begun under the wrong topic keeps its words" {
  tab = open_empty_study()
  start(tab, "Kibra")
  type_words(tab, "beshte")
  tab.click("Edit details")
  tab.click("Friends")
  tab.type("Neighborhood", "Kibera")
  tab.click("Save details")
  expect tab.is_visible("Interview 1 · Kibera") and spoken(tab) == ["beshte"]
  expect tab.texts(css(".tile.heard .word")) == ["beshte"]
}

test "a look at another screen doesn't disturb the pad" {
  tab = open_pad()
  tab.click("I suggested it")
  tab.type("Word", "mbao")
  tab.click("Words")
  expect not tab.is_visible("Finish interview")
  click_each(tab, "Pad;Add")
  expect tab.texts(css(".spoken.prompted .word")) == ["mbao"]
}

test "a double click adds or removes just one word" {
  tab = open_pad()
  for tile in ["Add doh", "Add ganji"] { tab.double_click(tile) }
  tab.double_click("Remove doh")
  expect spoken(tab) == ["ganji"]
}

test "the page reopens on the topic of the last interview" {
  tab = open_empty_study()
  tab.click("Buses")
  start(tab, "Kibera")
  click_each(tab, "Add mat;Finish interview")
  tab.reload()
  expect tab.attribute("Buses", "aria-pressed") == "true"
}

test "the pad counts a merged spelling as its word, and shows it as it was typed" {
  var study = Study()
  study.merge(:money, "dooh", "doh")
  tab = open_study(study, "Pad")
  start(tab, "Kibera")
  type_words(tab, "Dooh doh")
  expect spoken(tab) == ["Dooh", "doh"]
  expect tab.texts(css(".said small")) == ["counts as doh", "repeats no. 1"]
}

test "the pad keeps to its own topic's merges while another topic is being looked at" {
  var study = Study()
  study.merge(:money, "dooh", "doh")
  study.merge(:buses, "ganji", "doh")
  tab = open_study(study, "Pad")
  start(tab, "Kibera")
  type_words(tab, "dooh ganji doh")
  click_each(tab, "Words;Buses;Pad")
  expect tab.texts(css(".position")) == ["1", "2", "–"]
  expect tab.texts(css(".tile.heard > *")) == ["doh", "1", "ganji", "2"]
}

test "a tab that still shows the last interview can't change the next one's words" {
  tab = open_pad("doh")

  // Its first entry has the same id as doh.
  var moved_on = Study()
  helpers.record(edit moved_on, "Kibera", "doh")
  moved_on.start(helpers.details("Dandora"), "stamp")
  moved_on.change_open(open => open.add("mullah"))
  tab.store(:unsent, "study", json.encode(moved_on), is_heard: false)

  buttons = each("Remove doh", "I suggested doh", "Discard;Discard it", "Finish interview")
  click_each(tab, buttons)
  expect saved(tab) == json.encode(moved_on)
  expect spoken(tab) == ["mullah"]
}

test "a suggested completion is a prompt, and stays one on the tile when it's said back" {
  var study = Study()
  helpers.record(edit study, "Kibera", "ankara")
  tab = open_study(study, "Pad")
  start(tab, "Kibera")
  tab.click("I suggested it")
  tab.type("Word", "ank")
  tab.click(role(:option, "ankara"))
  tab.click("They said it")
  type_words(tab, "Ankara? ANKARA")
  expect tab.texts(css(".spoken.prompted .word")) == ["ankara", "Ankara"]
  expect tab.texts(css(".tally")) == ["0 named, 1 prompted"]
  expect tab.texts(css(".tile.prompted > *")) == ["ankara", "1"]
}

test "the first interview of the morning isn't dated yesterday" {
  tab = open_empty_study()
  expect tab.value("Date") == "2027-03-01"
  wait(24h)
  start(tab, "Kibera")
  click_each(tab, "Add doh;Finish interview;Records")
  expect tab.is_visible("Mar 2, 2027")
}

test "an interview is dated as the form shows, which is the local day unless another was chosen" {
  set_time_limit(120s)
  tab = open_blank_tab()
  tab.set_time_zone("Africa/Nairobi")
  tab.visit("/")
  tab.click("Go to my own study")
  is_chosen = each(false, true)
  if is_chosen { tab.type("Date", "2027-02-14") }

  // It's noon in Nairobi, where the day ends three hours before it does in UTC.
  (pause, today) = each((11h + 59m, "2027-03-01"), (12h + 2s, "2027-03-02"), (37h, "2027-03-03"))
  wait(pause)
  day = if is_chosen { "2027-02-14" } else { today }
  expect tab.value("Date") == day
  start(tab, "Kibera")

  // Once it has begun, no midnight changes it.
  tab.click("Edit details")
  wait(24h)
  tab.click("Save details")
  expect saved_study(tab).open.map(open => "{open.details.day}") == day
}

test "a prompt with a slip in its question mark doesn't score when it's said back" {
  tab = open_pad()
  tab.type("Word", each("doh??", "doh?\u{a0}"))
  tab.press("enter")
  tab.click("Add doh")
  expect tab.texts(css(".tally")) == ["0 named, 1 prompted"]
}

test "any run of question marks and spaces after a word only says whether it was prompted" {
  set_time_limit(120s)
  tab = open_pad()
  pieces = ["", "?", " ", "\u{a0}"]
  first = pieces[each(0..pieces.size)]
  var expected = List<Text>()
  for second in pieces {
    for third in pieces {
      ending = "{first}{second}{third}"
      tab.type("Word", "mtu wangu{ending}")
      tab.press("enter")
      expected.push(if ending.has('?') { "[mtu wangu]" } else { "mtu wangu" })
    }
  }

  click_each(tab, "Finish interview;Records")
  expect tab.texts(css("tbody .wrap")) == [expected.join(", ")]
}

test "on a phone, a typed word can be read beside the word box, however many tiles there are" {
  tab = open_tab("/")
  tab.resize(390, 800)
  type_words(tab, "mkwanjaa")
  expect tab.texts(css(".latest .word")) == ["mkwanjaa"]
  (entry, field) = (tab.bounding_box(css(".latest .word")), tab.bounding_box("Word"))
  (top_bar, bottom_bar) = (tab.bounding_box(css(".brand")), tab.bounding_box(css("nav")))
  expect top_bar.y + top_bar.height < entry.y and entry.y + entry.height <= field.y
  expect field.y - entry.y < 50.0 and field.y + field.height < bottom_bar.y
}

test "the latest entry is the last one made that's still there, and says how it counts" {
  tab = open_pad()
  expect tab.texts(css(".latest > *")) == ["No words yet."]
  type_words(tab, "doh Ganji?")
  expect tab.texts(css(".latest > *")) == ["Latest:", "Ganji", "prompted, no score"]
  tab.click("Add mullah")
  for key in ["space", "up", "space"] { tab.press_in("Move mullah", key) }
  expect spoken(tab) == ["doh", "mullah", "Ganji"] and tab.texts(css(".latest .word")) == ["mullah"]
  tab.click("Remove mullah")
  expect tab.texts(css(".latest .word")) == ["Ganji"]
}

test "the tiles stay where they are as the latest entry changes" {
  tab = open_empty_study()
  tab.resize(360, 700)
  start(tab, "Kibera")
  before = tab.bounding_box("Add doh")
  for word in ["doh", "mkwanjamkubwa?"] {
    type_words(tab, word)
    expect tab.bounding_box("Add doh") == before
  }
}

test "the next interview suggests the last interviewer, whom an edit of other details keeps" {
  tab = open_empty_study()
  expect tab.value("Interviewer") == ""
  tab.type("Interviewer", "Amina")
  start(tab, "Kibera")
  click_each(tab, "Edit details;Buses;Save details;Add mat;Finish interview")
  tab.reload()
  expect tab.value("Interviewer") == "Amina"
}
