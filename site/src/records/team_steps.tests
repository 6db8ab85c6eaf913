// Steps for the tests of adding a backup, in which each interviewer has a browser of their own.
import test_tabs { BrowserTab, css, open_tab, wait }
import ../steps { add_field, restore_field, start, table_rows, type_words }

pub fn open_phone(name: Str) -> BrowserTab {
  tab = open_tab("/", browser: name)
  tab.click("Go to my own study")
  tab.type("Interviewer", name)
  tab
}

pub fn interview(tab: BrowserTab, neighborhood: Str, day: Int, words: Str) {
  tab.click("Pad")
  tab.type("Date", "2027-01-{day.zero_pad(2)}")
  start(tab, neighborhood)
  type_words(tab, words)
  tab.click("Finish interview")
}

pub fn two_phones() -> (BrowserTab, BrowserTab) {
  (a, b) = (open_phone("A"), open_phone("B"))
  interview(a, "Kibera", 5, "doh ganji")
  interview(b, "Dandora", 4, "ganji dooh mullah")
  interview(b, "kibera", 6, "doh chapaa?")
  (a, b)
}

pub fn click_each(tab: BrowserTab, buttons: Str) {
  for button in buttons.split(';') { tab.click(button) }
}

pub fn backup_of(tab: BrowserTab) -> Text {
  click_each(tab, "Records;Back up")
  tab.downloads().last()?.text() else panic("it was downloaded")
}

fn choose(tab: BrowserTab, field: Str, backup: Str) {
  tab.click("Records")
  tab.add_file("backup.json", "application/json", backup)
  tab.type(field, "backup.json")
}

pub fn restore(tab: BrowserTab, backup: Str) { choose(tab, restore_field(), backup) }

// Opens the preview, and returns its counts that aren't zero.
pub fn preview(tab: BrowserTab, backup: Str) -> Text {
  choose(tab, add_field(), backup)
  counts(tab)
}

pub fn counts(tab: BrowserTab) -> Text {
  tab.texts(css(".counts li")).filter(count => not count.starts_with("0 ")).join(", ")
}

// Adds it with nothing ticked, and returns what the preview counted.
pub fn add(tab: BrowserTab, backup: Str) -> Text {
  counted = preview(tab, backup)
  tab.click("Add to my study")
  counted
}

pub fn saved(tab: BrowserTab) -> Text { tab.stored(:unsent, "study") else "" }

// The chosen columns of each row of a screen's table.
fn columns(tab: BrowserTab, screen: Str, chosen: [Int]) -> Text {
  tab.click(screen)
  table_rows(tab)
    .map(row => chosen.map(at => "{row.split_text(" | ").list()[at]}").join(" "))
    .join("; ")
}

pub fn scores(tab: BrowserTab) -> Text { columns(tab, "Words", [0, 1]) }

// Each interview's number, interviewer and words.
pub fn records(tab: BrowserTab) -> Text { columns(tab, "Records", [0, 5, 6]) }
