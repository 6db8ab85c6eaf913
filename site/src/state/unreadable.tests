// Damaged studies: which ones are noticed, and what becomes of a saved one that can't be read.
import json
import random
import test_tabs { BrowserTab, css, open_tab, role, wait }
import ../rules/helpers { details, record, study_with_mbeca }
import ../rules/study { KeptApart, Study }
import ../rules/study_files { read_backup }
import ../steps {
  click_each, has_saved, open_empty_study, open_pad, open_study, preview, restore, saved, spoken,
  start, type_words,
}

with test_tabs

const cut_off = `{"interviews":[{"number":1,"deta`

const left_out = "This backup doesn’t have the unreadable study. Download that from its warning."

fn open_unreadable(text: Str) -> BrowserTab {
  tab = open_empty_study()
  tab.store(:unsent, "study", text)
  tab.reload()
  tab
}

fn is_warned(tab: BrowserTab) -> Bool { tab.screen().contains("Your saved study can’t be read.") }

test "a saved study that can't be read isn't passed off as an empty one" {
  var study = Study()
  record(edit study, "Kibera", "Dooh ganji doh soo?")
  record(edit study, "Dandora", "nganya", topic: :buses)
  study.merge(:money, "dooh", "doh")
  tab = open_study(study, "Records")
  expect not tab.has_text(css("main"), "Your saved study can’t be read.")
  sound = saved(tab)
  cases: List<Text> = [
    "damaged",
    sound.replace(`"number":2,`, `"number":1,`),
    sound.replace(`"id":2,`, `"id":1,`),
    sound.replace(`"last_number":2`, `"last_number":1`),
  ]
  tab.store(:unsent, "study", cases[each(0..cases.size)])
  tab.reload()
  expect tab.has_text(role(:alert), "Your saved study can’t be read.")
}

test "an unreadable study is offered as a file until its discarding is confirmed" {
  tab = open_unreadable(cut_off)
  start(tab, "Kibera")
  type_words(tab, "doh")
  tab.click("Finish interview")
  tab.reload()
  tab.click("Records")
  expect tab.texts(css("tbody .wrap")) == ["doh"] and is_warned(tab)
  tab.click("Download the unreadable text")
  expect tab.downloads().map(file => file.text()) == [cut_off]

  click_each(tab, "Discard the unreadable text;Cancel")
  expect is_warned(tab)
  click_each(tab, "Discard the unreadable text;Discard it for good")
  expect not is_warned(tab)
  tab.reload()
  expect tab.texts(css("tbody .wrap")) == ["doh"] and not is_warned(tab)
}

test "Back up says that its file doesn't have the unreadable study" {
  is_unreadable = each(false, true)
  tab = if is_unreadable { open_unreadable(cut_off) } else { open_empty_study() }
  click_each(tab, "Records;Back up")
  expect tab.downloads().size == 1 and tab.is_visible(left_out) == is_unreadable
}

// Downloads each text that's on offer, in the order shown.
fn offered(tab: BrowserTab) -> List<Text> {
  wait(2s)  // A browser lets only ten downloads begin in 1.2 s.
  already = tab.downloads().size
  for at in 0..tab.count(css(".unreadable")) {
    tab.click(css(".unreadable:nth-child({at + 1}) .download"))
  }

  tab.downloads()[already..].map(file => file.text())
}

fn answer_discard(tab: BrowserTab, at: Int, answer: Str) {
  tab.click(css(".unreadable:nth-child({at + 1}) .discard"))
  tab.click(answer)
}

const damaged = [cut_off, "", " \u{feff}ng’anya\r\n\u{0}", `{"interviews":7}`]

type Happening =
  | damage
  | change
  | restore
  | reload
  | storage_fills
  | storage_frees
  | cancel
  | confirm

test "whatever happens, each unreadable text is on offer until it's discarded, and no longer" {
  set_time_limit(180s)
  tab = open_unreadable(cut_off)
  var kept: List<Text> = [cut_off], shown = offered(tab)
  var rng = random.new(each(0..8))
  for _ in 0..12 {
    match Happening.all[rng.below(Happening.all.size)] {
      :damage => {
        // One that nothing has been saved over yet would be erased by the test, and not the page.
        if has_saved(tab) and kept.has(saved(tab)) { continue }
        tab.reload()
        text = damaged[rng.below(damaged.size)]
        tab.store(:unsent, "study", text)
        kept.push_unique(text)
      }
      :change => if tab.is_visible("Add doh") { tab.click("Add doh") } else { start(tab, "Kibera") }
      :restore => {
        restore(tab, study_files.backup(Study()))
        if tab.is_visible("Replace your own study?") { tab.click("Replace it") }
        tab.click("Pad")
      }
      :reload => tab.reload()
      :storage_fills => tab.set_storage_full(true)
      :storage_frees => tab.set_storage_full(false)
      :cancel => if not shown.is_empty() { answer_discard(tab, rng.below(shown.size), "Cancel") }
      :confirm => if not shown.is_empty() {
        at = rng.below(shown.size)
        answer_discard(tab, at, "Discard it for good")
        kept.retain(text => text != shown[at])
      }
    }

    shown = offered(tab)
    expect shown.sorted() == kept.sorted() and is_warned(tab) == not kept.is_empty()
  }

  tab.reload()
  expect offered(tab).sorted() == kept.sorted()
}

test "a text that was set aside before it could be offered is offered now" {
  tab = open_empty_study()
  tab.store(:unsent, "study.unread", cut_off)
  tab.reload()
  expect offered(tab) == [cut_off]
}

test "discarding a text keeps the words that there was no room to save beside it" {
  tab = open_unreadable(cut_off)
  tab.set_storage_full(true)
  start(tab, "Kibera")
  type_words(tab, "doh")
  is_still_full = each(false, true)
  tab.set_storage_full(is_still_full)
  answer_discard(tab, 0, "Discard it for good")
  expect spoken(tab) == ["doh"] and not is_warned(tab)
  expect tab.screen().contains("Your latest changes aren’t saved.") == is_still_full
  tab.set_storage_full(false)
  type_words(tab, "ganji")
  tab.reload()
  expect spoken(tab) == ["doh", "ganji"] and not is_warned(tab)
}

test "a discard takes only the text that was asked about, whatever is saved meanwhile" {
  var study = Study()
  record(edit study, "Kibera", "doh")
  (newer, is_readable) = each((json.encode(study), true), ("more damage", false))
  tab = open_unreadable(cut_off)
  tab.click("Discard the unreadable text")
  tab.store(:unsent, "study.unread", cut_off, is_heard: false)
  tab.store(:unsent, "study", newer, is_heard: each(false, true))
  tab.click("Discard it for good")
  expect saved(tab) == newer
  expect offered(tab) == (if is_readable { [] } else { [newer] })
}

test "every tab warns, in the sample too, until one of them discards the text" {
  tab = open_unreadable(cut_off)
  other = open_tab("/#records")
  other.click("Look at the sample study")
  has_started = each(false, true)
  if has_started { start(tab, "Kibera") }
  expect offered(tab) == [cut_off] and offered(other) == [cut_off]
  answer_discard(other, 0, "Discard it for good")
  expect not is_warned(tab) and not is_warned(other)
  expect tab.is_visible("Interview 1 · Kibera") == has_started
}

test "a tab that slept through the damage warns as soon as it makes a change" {
  tab = open_empty_study()
  tab.store(:unsent, "study", cut_off, is_heard: false)
  start(tab, "Kibera")
  expect offered(tab) == [cut_off]
}

test "a tab keeps its unsaved words when another tab discards the text" {
  tab = open_unreadable(cut_off)
  tab.set_storage_full(true)
  start(tab, "Kibera")
  type_words(tab, "doh")
  answer_discard(open_tab("/"), 0, "Discard it for good")
  expect spoken(tab) == ["doh"] and not is_warned(tab)
  expect tab.screen().contains("Your latest changes aren’t saved.")
}

test "a text is offered even if the tab had unsaved words when it was stored" {
  tab = open_pad()
  tab.set_storage_full(true)
  type_words(tab, "doh")
  tab.set_storage_full(false)
  tab.store(:unsent, "study", cut_off)
  type_words(tab, "ganji")
  expect spoken(tab) == ["doh", "ganji"] and offered(tab) == [cut_off]
}

// It has something in every field.
fn full_study() -> Study {
  var study = Study(), theirs = Study()
  record(edit study, "Kibera", "soo")
  study.delete(1)
  record(edit theirs, "Ngara", "doh?")
  study.add(theirs.interviews[0])
  study.merge(:money, "dooh", "doh")
  study.keep_apart(KeptApart(:money, "doh", "doo"))
  study.start(details("Kibera"), "other")
  study.add_word("ganji", false)
  study
}

// The text with one field's name misspelled, for each field at any depth.
fn misspellings(text: Str) -> List<Text> {
  var found = List<Text>()
  for at in 0..text.size {
    if text[at..].starts_with(`":`) { found.push("{text[..at]}x{text[at..]}") }
  }

  found
}

test "a backup is refused, whichever field's name is damaged" {
  file = study_files.backup(full_study())
  expect read_backup(file)?.study == full_study() and misspellings(file).size > 40
  for misspelled in misspellings(file) { expect read_backup(misspelled) is none }
}

test "a saved study gets a warning, whichever field's name is damaged" {
  set_time_limit(120s)
  tab = open_empty_study()
  text = json.encode(full_study())
  for misspelled in misspellings(text) {
    for stored in [misspelled, text] {
      tab.store(:unsent, "study", stored)
      expect tab.count(css(".unreadable")) == Int(stored == misspelled)
    }
  }
}

test "a study with a damaged field name is unreadable, and is still offered after more work" {
  text = json.encode(study_with_mbeca()).replace("interviews", "intervievs")
  tab = open_unreadable(text)
  expect is_warned(tab)
  start(tab, "Kibera")
  type_words(tab, "doh")
  tab.click("Finish interview")
  tab.reload()
  expect offered(tab) == [text]
}

test "a backup with a damaged field name is neither restored nor added" {
  file = study_files.backup(study_with_mbeca()).replace(`"is_prompted"`, `"is_promted"`)
  var mine = Study()
  record(edit mine, "Ngara", "soo")
  tab = open_study(mine, "Records")
  if each(false, true) { restore(tab, file) } else { _ = preview(tab, file) }
  expect tab.is_visible("That file isn’t a backup from this page, or it’s damaged.")
  expect tab.count(css("dialog[open]")) == 0 and saved(tab) == json.encode(mine)
}

test "a damaged study that an earlier version saved over is offered, and a sound copy isn't" {
  sound = json.encode(study_with_mbeca())
  text = sound.replace("interviews", "intervievs")
  tab = open_empty_study()
  tab.store(:unsent, "study.replaced", sound)
  expect not is_warned(tab)
  tab.store(:unsent, "study.replaced", text, is_heard: false)
  tab.reload()
  start(tab, "Kibera")
  expect offered(tab) == [text]
  answer_discard(tab, 0, "Discard it for good")
  expect not is_warned(tab) and tab.stored(:unsent, "study.replaced") is none
}
