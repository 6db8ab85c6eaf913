// Where the keys go during an interview.
import test_tabs { BrowserTab, css, open_blank_tab }
import ../steps { click_each, key_in, open_pad, scores, spoken, start, type_words }

with test_tabs

test "a word that's typed just after a click on a tile or on the switch is added" {
  tab = open_pad()
  tab.click("Add doh")
  key_in(tab, "keroma")
  tab.click("I suggested it")
  key_in(tab, "soo")
  expect spoken(tab) == ["doh", "keroma", "soo"]
  expect tab.texts(css(".spoken.prompted .word")) == ["soo"]
  tab.click("Finish interview")
  expect scores(tab) == "doh 1.00; keroma 0.50; soo 0.00"
}

test "Tab, Enter and Space work the buttons" {
  tab = open_pad()
  for _ in 0..2 { tab.press("tab") }
  expect tab.is_focused("Add doh")
  tab.press(each("enter", "space"))
  expect spoken(tab) == ["doh"] and tab.is_focused("Add doh")
}

test "a tap on a tile doesn't bring up a phone's keyboard" {
  tab = open_blank_tab()
  tab.add_touch_screen()
  tab.visit("/")
  tab.click("Go to my own study")
  start(tab, "Kibera")
  tab.tap("Add doh")
  expect spoken(tab) == ["doh"] and not tab.is_focused("Word")
}

// Each kind of thing that can be clicked during an interview, and leaves the pad showing.
const clicks = [
  "Add mullah",
  "They said it",
  "I suggested it",
  "I suggested doh",
  "Remove doh",
  "Move doh",
  "Edit details;Cancel",
  "Edit details;Save details",
  "Discard;Cancel",
  "Undo",
  "Undo;Redo",
  "Words;Pad",
  "the question",
]

test "whatever was clicked last, what's typed next is added as one word, and nothing else is" {
  set_time_limit(120s)
  tab = open_pad("doh ganji")
  for button in clicks[each(0..clicks.size)].split(';') {
    tab.click(if button == "the question" { css("h1") } else { button })
  }

  (before, word) = (spoken(tab), each("Keroma", "50 bob"))
  key_in(tab, word)
  expect spoken(tab) == before + [word]
}

test "typing goes on after a word is removed with the mouse, and after Undo" {
  tab = open_pad("doh ganji")
  tab.click("Remove ganji")
  key_in(tab, "soo?")
  expect tab.texts(css(".spoken.prompted .word")) == ["soo"]
  tab.click("Undo")
  key_in(tab, "mbao")
  expect spoken(tab) == ["doh", "mbao"]
}

test "a comma doesn't split what's typed into two words" {
  tab = open_pad()
  key_in(tab, "doh, ganji")
  type_words(tab, "soo")
  tab.click("Finish interview")
  expect scores(tab) == "doh, ganji 1.00; soo 0.50"
}

test "a half-typed word goes on after a click" {
  tab = open_pad()
  tab.type("Word", "ker")
  tab.click("Add doh")
  key_in(tab, "oma")
  expect spoken(tab) == ["doh", "keroma"]
}

test "the word box takes no shortcut, and no letter from a dialog or another screen" {
  tab = open_pad()
  click_each(tab, "Add doh;Add ganji")
  tab.press("ctrl+z")
  expect spoken(tab) == ["doh"] and tab.is_focused("Add ganji")
  tab.click("Edit details")
  tab.press_in("Volunteer", "v")
  tab.press_in("Cancel", "x")
  expect tab.value("Volunteer") == "v"
  click_each(tab, "Cancel;Words")
  tab.press("x")
  tab.click("Pad")
  expect tab.value("Word") == ""
}
