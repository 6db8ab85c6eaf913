// Undo and Redo.
import test_tabs { open_tab }
import ../steps { click_each, open_pad, saved, spoken, start, type_words }

with test_tabs

test "Undo and Redo step through the changes, and say what they did" {
  tab = open_pad()
  click_each(tab, "Add doh;Add ganji;Remove doh;Undo")
  expect tab.is_visible("Undid removing doh.") and spoken(tab) == ["doh", "ganji"]
  tab.press("ctrl+z")
  expect tab.is_visible("Undid adding ganji.") and spoken(tab) == ["doh"]
  tab.click("Redo")
  expect tab.is_visible("Redid adding ganji.") and spoken(tab) == ["doh", "ganji"]
}

test "Undo can't carry the sample into one's own study, or erase another tab's work" {
  tab = open_tab("/")
  tab.click("Add mbesha")
  tab.click("Go to my own study")
  expect tab.is_disabled("Undo")
  start(tab, "Kibera")
  expect tab.is_enabled("Undo")
  type_words(open_tab("/"), "doh")
  expect tab.is_disabled("Undo")
}

test "Undo leaves alone a change that this tab hasn't heard about yet" {
  tab = open_pad()
  tab.click("Add doh")
  tab.store(:unsent, "study", saved(tab).replace("doh", "mullah"), is_heard: false)
  if each(false, true) { tab.click("Add ganji") }
  tab.press("ctrl+z")
  tab.reload()
  expect spoken(tab).has("mullah")
}
