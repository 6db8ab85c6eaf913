// A word's old names, and how one comes to stand by itself.
import json
import random
import test_tabs { BrowserTab, css, wait }
import ../rules/helpers { study_with_mbeca }
import ../rules/renaming
import ../rules/study { KeptApart, Study }
import ../steps {
  backup_of, click_each, open_phone, open_study, rename, restore, saved_study, scores, start,
  type_words,
}

with test_tabs

// Each word is renamed to the next.
fn open_renamed(in_turn: Str) -> BrowserTab {
  tab = open_study(study_with_mbeca(), "Words")
  names = in_turn.words().list()
  for at in 1..names.size { rename(tab, names[at - 1], names[at]) }
  tab
}

fn interview_in_dandora(tab: BrowserTab, words: Str) {
  click_each(tab, "Pad;Money")
  start(tab, "Dandora")
  type_words(tab, words)
  tab.click("Finish interview")
}

fn old_names(tab: BrowserTab) -> List<Text> {
  tab.click("Spellings")
  tab.texts(css(".old-name"))
}

test "an old name is listed and can be freed, which one Undo takes back and a backup keeps" {
  set_time_limit(120s)
  tab = open_renamed("mbeca chapaa mbeca")
  tab.reload()
  interview_in_dandora(tab, "chapaa mbeca")
  expect scores(tab) == "mbeca 0.58; ganji 0.42; doh 0.38"
  expect old_names(tab) == ["chapaa counts as mbeca"]

  freed = "mbeca 0.46; ganji 0.42; doh 0.38; chapaa 0.25"
  tab.click("Free chapaa")
  expect old_names(tab).is_empty() and scores(tab) == freed
  tab.click("Undo")
  expect tab.is_visible("Undid freeing chapaa.")
  expect scores(tab) == "mbeca 0.58; ganji 0.42; doh 0.38"

  click_each(tab, "Spellings;Free chapaa")
  tab.reload()
  other = open_phone("B")
  restore(other, backup_of(tab))
  expect scores(other) == freed
  click_each(tab, "Pad;Start interview")
  expect tab.is_visible("Add chapaa")
}

test "freeing the name that the interviews have gives them that name back" {
  tab = open_renamed("mbeca mbesha")
  click_each(tab, "Spellings;Free mbeca")
  expect scores(tab) == "ganji 0.56; doh 0.50; mbeca 0.44" and old_names(tab).is_empty()
}

test "freeing a word's second name leaves its first one counting as its third" {
  set_time_limit(120s)
  tab = open_renamed("mbeca mbesha mbesa")
  interview_in_dandora(tab, "mbesha mbeca")
  expect scores(tab) == "mbesa 0.58; ganji 0.42; doh 0.38"

  freed = "mbesa 0.46; ganji 0.42; doh 0.38; mbesha 0.25"
  click_each(tab, "Spellings;Free mbesha")
  expect scores(tab) == freed and old_names(tab) == ["mbeca counts as mbesa"]
  click_each(tab, "Undo;Redo")
  expect scores(tab) == freed
}

test "an old name that passes to another word takes no other old name along" {
  set_time_limit(120s)
  (in_turn, name) = each(("doh mbesha dough doh", "doh"), ("doh mbesha dough", "dough"))
  tab = open_renamed(in_turn)
  rename(tab, "mbeca", "mbesha")
  expect tab.is_visible("Renamed mbeca to mbesha.")
  interview_in_dandora(tab, "dough")
  expect scores(tab) == "{name} 0.63; ganji 0.42; mbesha 0.33"
}

const spellings = ["mbeca", "mbesha", "mbesa", "doh", "dough", "ganji", "chapaa"]

test "after any renames and merges, Spellings lets each spelling stand by itself again" {
  set_time_limit(120s)
  var rng = random.new(each(0..4)), study = study_with_mbeca()
  for _ in 0..10 {
    word = study.merges_for(:money).word_for(spellings[rng.below(spellings.size)])
    other = spellings[rng.below(spellings.size)]
    if rng.chance(0.2) {
      study.merge(:money, word, other)
    } else {
      renaming.rename(edit study, :money, word, other)
    }
  }

  // They still apply on the pad when the topic has no finished interview.
  if each(false, true) {
    for number in 1..=3 { study.delete(number) }
  }

  tab = open_study(study, "Spellings")
  tab.click("Money")
  for spelling in spellings.filter(it => study.merges_for(:money).word_for(it) != it) {
    is_merged = tab.is_visible("Unmerge {spelling}")
    expect tab.is_visible("Free {spelling}") != is_merged
    wait(1s)  // A quick press in the same place would be taken for a double click.
    tab.click(if is_merged { "Unmerge {spelling}" } else { "Free {spelling}" })
  }

  after = saved_study(tab)
  expect spellings.all(it => after.merges_for(:money).word_for(it) == it)
}

test "a merge and a kept-apart pair that used a freed name stay with the word" {
  var study = study_with_mbeca()
  study.merge(:money, "ganji", "mbeca")
  study.keep_apart(KeptApart(:money, "doh", "mbeca"))
  renaming.rename(edit study, :money, "mbeca", "mbesha")
  tab = open_study(study, "Spellings")
  click_each(tab, "Money;Free mbeca")
  expect tab.texts(css(".pair")) == ["ganji → mbesha", "doh ≠ mbesha"]
  expect scores(tab) == "mbesha 0.56; doh 0.50; mbeca 0.44"
}
