// Steps that the page tests share.
import json
import test_tabs { BrowserTab, css, open_tab, role }
import ./rules/study { Study }

pub fn open_empty_study() -> BrowserTab {
  tab = open_tab("/")
  tab.click("Go to my own study")
  tab
}

pub fn start(tab: BrowserTab, neighborhood: Str) {
  tab.type("Neighborhood", neighborhood)
  tab.click("Start interview")
}

pub fn type_words(tab: BrowserTab, words: Str) {
  for word in words.words() {
    tab.type("Word", word)
    tab.press("enter")
  }
}

// Starts from Words.
pub fn rename(tab: BrowserTab, word: Str, name: Str) {
  tab.click(role(:button, word))
  tab.type("Name", name)
  tab.click("Rename")
}

pub fn restore_field() -> Text { css("input[type=file]:not(.add-backup *)") }

pub fn add_field() -> Text { css(".add-backup input[type=file]") }

pub fn spoken(tab: BrowserTab) -> List<Text> { tab.texts(css(".spoken .word")) }

pub fn open_study(study: Study, screen: Str) -> BrowserTab {
  tab = open_empty_study()
  tab.store(:unsent, "study", json.encode(study))
  tab.click(screen)
  tab
}

// Each row of the screen's table, with its cells joined by " | ".
pub fn table_rows(tab: BrowserTab) -> List<Text> {
  cells = tab.texts(css("tbody :is(th, td)"))
  cells.chunks(tab.count(css("thead th"))).list().map(row => row.join(" | "))
}

// Types wherever the focus is, and then presses Enter.
pub fn key_in(tab: BrowserTab, word: Str) {
  for letter in word.chars {
    tab.press(if letter == ' ' { "space" } else { "{letter}" })
  }

  tab.press("enter")
}
