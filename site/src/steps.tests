// Steps that the page tests share.
import test_tabs { BrowserTab, css, open_tab }

pub fn open_empty_study() -> BrowserTab {
  tab = open_tab("/")
  tab.click("Go to my own study")
  tab
}

pub fn start(tab: BrowserTab, neighborhood: Str) {
  tab.type("Neighborhood", neighborhood)
  tab.click("Start interview")
}

pub fn type_words(tab: BrowserTab, words: Str) {
  for word in words.words() {
    tab.type("Word", word)
    tab.press("enter")
  }
}

pub fn spoken(tab: BrowserTab) -> List<Text> { tab.texts(css(".spoken .word")) }
