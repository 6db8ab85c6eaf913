// Where the keys go during an interview.
import test_tabs { BrowserTab, css, open_blank_tab }
import ../records/team_steps { click_each, scores }
import ../steps { key_in, open_empty_study, spoken, start, type_words }

with test_tabs

fn open_pad() -> BrowserTab {
  tab = open_empty_study()
  start(tab, "Kibera")
  tab
}

test "a word that's typed just after a click on a tile or on the switch is added" {
  tab = open_pad()
  tab.click("Add doh")
  key_in(tab, "keroma")
  tab.click("I suggested it")
  key_in(tab, "soo")
  expect spoken(tab) == ["doh", "keroma", "soo"]
  expect tab.texts(css(".spoken.prompted .word")) == ["soo"]
  tab.click("Finish interview")
  expect scores(tab) == "doh 1.00; keroma 0.50; soo 0.00"
}

test "Tab, Enter and Space work the buttons" {
  tab = open_pad()
  for _ in 0..2 { tab.press("tab") }
  expect tab.is_focused("Add doh")
  tab.press(each("enter", "space"))
  expect spoken(tab) == ["doh"] and tab.is_focused("Add doh")
}

test "a tap on a tile doesn't bring up a phone's keyboard" {
  tab = open_blank_tab()
  tab.add_touch_screen()
  tab.visit("/")
  tab.click("Go to my own study")
  start(tab, "Kibera")
  tab.tap("Add doh")
  expect spoken(tab) == ["doh"] and not tab.is_focused("Word")
}
