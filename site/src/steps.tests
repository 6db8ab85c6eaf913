// Steps that the page tests share.
import json
import test_tabs { BrowserTab, css, open_tab, role }
import ./rules/study { Study }

// Opening the page.

pub fn open_empty_study() -> BrowserTab {
  tab = open_tab("/")
  tab.click("Go to my own study")
  tab
}

pub fn open_study(study: Study, screen: Str) -> BrowserTab {
  tab = open_empty_study()
  tab.store(:unsent, "study", json.encode(study))
  tab.click(screen)
  tab
}

// An interview about money has been started, and has these words.
pub fn open_pad(words: Str = "") -> BrowserTab {
  tab = open_empty_study()
  start(tab, "Kibera")
  type_words(tab, words)
  tab
}

// Each interviewer has a browser of their own.
pub fn open_phone(name: Str) -> BrowserTab {
  tab = open_tab("/", browser: name)
  tab.click("Go to my own study")
  tab.type("Interviewer", name)
  tab
}

pub fn two_phones() -> (BrowserTab, BrowserTab) {
  (a, b) = (open_phone("A"), open_phone("B"))
  interview(a, "Kibera", 5, "doh ganji")
  interview(b, "Dandora", 4, "ganji dooh mullah")
  interview(b, "kibera", 6, "doh chapaa?")
  (a, b)
}

// Working on a study.

pub fn click_each(tab: BrowserTab, buttons: Str) {
  for button in buttons.split(';') { tab.click(button) }
}

// Going to the sample ends on its pad.
pub fn switch_study(tab: BrowserTab, to_sample: Bool) {
  steps = if to_sample { "Records;Look at the sample study;Pad" } else { "Go to my own study" }
  click_each(tab, steps)
}

pub fn start(tab: BrowserTab, neighborhood: Str) {
  tab.type("Neighborhood", neighborhood)
  tab.click("Start interview")
}

pub fn type_words(tab: BrowserTab, words: Str) {
  for word in words.words() {
    tab.type("Word", word)
    tab.press("enter")
  }
}

// Types wherever the focus is, and then presses Enter.
pub fn key_in(tab: BrowserTab, word: Str) {
  for letter in word.chars {
    tab.press(if letter == ' ' { "space" } else { "{letter}" })
  }

  tab.press("enter")
}

pub fn interview(tab: BrowserTab, neighborhood: Str, day: Int, words: Str) {
  tab.click("Pad")
  tab.type("Date", "2027-01-{day.zero_pad(2)}")
  start(tab, neighborhood)
  type_words(tab, words)
  tab.click("Finish interview")
}

// Starts from Words.
pub fn rename(tab: BrowserTab, word: Str, name: Str) {
  tab.click(role(:button, word))
  tab.type("Name", name)
  tab.click("Rename")
}

// Backups.

pub fn backup_of(tab: BrowserTab) -> Text {
  click_each(tab, "Records;Back up")
  tab.downloads().last()?.text() else panic("it was downloaded")
}

fn choose(tab: BrowserTab, field: Str, backup: Str) {
  tab.click("Records")
  tab.add_file("chosen.json", "application/json", backup)
  tab.type(field, "chosen.json")
}

// Leaves any question unanswered.
pub fn restore(tab: BrowserTab, backup: Str) {
  choose(tab, css("input[type=file]:not(.add-backup *)"), backup)
}

// Opens the preview, and returns its counts that aren't zero.
pub fn preview(tab: BrowserTab, backup: Str) -> Text {
  choose(tab, css(".add-backup input[type=file]"), backup)
  counts(tab)
}

// Adds it with nothing ticked, and returns what the preview counted.
pub fn add(tab: BrowserTab, backup: Str) -> Text {
  counted = preview(tab, backup)
  tab.click("Add to my study")
  counted
}

// Reading what's saved of one's own study.

pub fn has_saved(tab: BrowserTab) -> Bool { tab.stored(:unsent, "study") is not none }

pub fn saved(tab: BrowserTab) -> Text { tab.stored(:unsent, "study") else panic("it was saved") }

pub fn saved_study(tab: BrowserTab) -> Study { json.decode<Study>(saved(tab)) }

// Reading the screens.

pub fn spoken(tab: BrowserTab) -> List<Text> { tab.texts(css(".spoken .word")) }

pub fn counts(tab: BrowserTab) -> Text {
  tab.texts(css(".counts li")).filter(count => not count.starts_with("0 ")).join(", ")
}

// Each row of the screen's table, with its cells joined by " | ".
pub fn table_rows(tab: BrowserTab) -> List<Text> {
  cells = tab.texts(css("tbody :is(th, td)"))
  cells.chunks(tab.count(css("thead th"))).list().map(row => row.join(" | "))
}

// The chosen columns of each row of a screen's table.
fn columns(tab: BrowserTab, screen: Str, chosen: [Int]) -> Text {
  tab.click(screen)
  table_rows(tab)
    .map(row => chosen.map(at => "{row.split_text(" | ").list()[at]}").join(" "))
    .join("; ")
}

pub fn scores(tab: BrowserTab) -> Text { columns(tab, "Words", [0, 1]) }

// Each interview's number, interviewer and words.
pub fn records(tab: BrowserTab) -> Text { columns(tab, "Records", [0, 5, 6]) }
