// What happens when the browser won't save.
import json
import random
import test_tabs { BrowserTab, css, open_tab }
import ../rules/helpers { record }
import ../rules/study { Study }
import ../rules/study_files
import ../steps {
  backup_of, click_each, open_pad, restore, saved_study, spoken, switch_study, type_words,
}

with test_tabs

const warning = "Your latest changes aren’t saved. Back up from Records before you leave the page."

const warning_in_sample =
  "Your own study has changes that aren’t saved. Go to it and back it up before you leave the page."

// The pad has doh, which was saved, and ganji, which wasn't.
fn open_with_unsaved_word() -> BrowserTab {
  tab = open_pad("doh")
  tab.set_storage_full(true)
  type_words(tab, "ganji")
  tab
}

test "a warning stays for as long as saves fail, and what was saved is left whole" {
  tab = open_with_unsaved_word()
  expect tab.is_visible("Your changes couldn't be saved on this device.")
  tab.click("Dismiss")
  type_words(tab, "mullah")
  expect tab.is_visible(warning) and spoken(tab) == ["doh", "ganji", "mullah"]
  tab.reload()
  expect spoken(tab) == ["doh"]
}

test "once there's room, the next save has the words that missed theirs" {
  tab = open_with_unsaved_word()
  tab.set_storage_full(false)
  tab.click("Finish interview")
  expect tab.is_visible("Interview 1 is saved.") and not tab.is_visible(warning)
  tab.reload()
  tab.click("Records")
  expect tab.texts(css("tbody .wrap")) == ["doh, ganji"]
}

test "an interview that can't be saved isn't called saved, and a backup still has it" {
  tab = open_with_unsaved_word()
  tab.click("Finish interview")
  expect not tab.is_visible("Interview 1 is saved.")
  expect tab.is_visible("Interview 1 is finished, but couldn’t be saved.")
  backup = study_files.read_backup(backup_of(tab)) else panic("it's a backup")
  expect backup.study.interviews.map(interview => interview.transcript()) == ["doh, ganji"]
}

test "Undo takes back just one of the changes that weren't saved" {
  tab = open_with_unsaved_word()
  type_words(tab, "mullah")
  tab.click("Undo")
  expect spoken(tab) == ["doh", "ganji"]
  tab.set_storage_full(false)
  tab.click("Redo")
  tab.reload()
  expect spoken(tab) == ["doh", "ganji", "mullah"]
}

test "a tab with unsaved words neither drops them nor erases what another tab has saved" {
  tab = open_with_unsaved_word()
  tab.set_storage_full(false)
  other = open_tab("/")
  type_words(other, "chapaa")
  type_words(tab, "mullah")
  expect spoken(tab) == ["doh", "ganji", "mullah"] and tab.is_visible(warning)
  other.reload()
  expect spoken(other) == ["doh", "chapaa"]
}

test "a backup that can't be saved isn't called restored" {
  var study = Study()
  record(edit study, "Kibera", "doh")
  is_full = each(false, true)
  tab = open_tab("/#records")
  tab.set_storage_full(is_full)
  restore(tab, study_files.backup(study))
  expect tab.is_visible("Restored 1 interview.") == not is_full
  expect tab.is_visible("The backup is open, but couldn’t be saved here. Keep its file.") == is_full
  expect tab.texts(css("tbody .wrap")) == ["doh"]
}

test "the warning stays while the sample is showing" {
  tab = open_with_unsaved_word()
  click_each(tab, "Dismiss;Records;Look at the sample study")
  expect tab.is_visible(warning_in_sample)
}

test "a reload asks before it loses unsaved words" {
  tab = open_with_unsaved_word()
  tab.reload()
  expect tab.browser_messages() == ["Leave site?"]
}

type Happening = word | storage_fills | storage_frees | switch_study

test "whatever happens, the page warns and asks before leaving just if a real word is unsaved" {
  set_time_limit(120s)
  tab = open_pad()

  // A page is slow to test, so this draws a few long runs, and not hundreds of short ones.
  var rng = random.new(each(0..8))
  var is_in_sample = false, said = 0, is_unsaved = false
  for _ in 0..12 {
    match Happening.all[rng.below(Happening.all.size)] {
      :word => {
        tab.click("Add doh")
        if not is_in_sample { said += 1 }
      }
      :storage_fills => tab.set_storage_full(true)
      :storage_frees => tab.set_storage_full(false)
      :switch_study => {
        switch_study(tab, to_sample: not is_in_sample)
        is_in_sample = not is_in_sample
      }
    }

    is_unsaved = saved_study(tab).open?.entries.size != said
    expect tab.is_visible(if is_in_sample { warning_in_sample } else { warning }) == is_unsaved
  }

  tab.reload()
  expect tab.browser_messages().has("Leave site?") == is_unsaved
}
