// What becomes of a saved study that can't be read.
import test_tabs { BrowserTab, css }
import ./steps { open_empty_study, start, type_words }

with test_tabs

const cut_off = `{"interviews":[{"number":1,"deta`

const left_out = "This backup doesn’t have the unreadable study. Download that from its warning."

fn open_unreadable(text: Str) -> BrowserTab {
  tab = open_empty_study()
  tab.store(:unsent, "study", text)
  tab.reload()
  tab
}

fn is_warned(tab: BrowserTab) -> Bool { tab.screen().contains("Your saved study can’t be read.") }

test "an unreadable study is offered as a file until its discarding is confirmed" {
  tab = open_unreadable(cut_off)
  start(tab, "Kibera")
  type_words(tab, "doh")
  tab.click("Finish interview")
  tab.reload()
  tab.click("Records")
  expect tab.texts(css("tbody .wrap")) == ["doh"] and is_warned(tab)
  tab.click("Download the unreadable text")
  expect tab.downloads().map(file => file.text()) == [cut_off]

  for button in ["Discard the unreadable text", "Cancel"] { tab.click(button) }
  expect is_warned(tab)
  for button in ["Discard the unreadable text", "Discard it for good"] { tab.click(button) }
  expect not is_warned(tab)
  tab.reload()
  expect tab.texts(css("tbody .wrap")) == ["doh"] and not is_warned(tab)
}

test "Back up says that its file doesn't have the unreadable study" {
  is_unreadable = each(false, true)
  tab = if is_unreadable { open_unreadable(cut_off) } else { open_empty_study() }
  for button in ["Records", "Back up"] { tab.click(button) }
  expect tab.downloads().size == 1 and tab.is_visible(left_out) == is_unreadable
}
