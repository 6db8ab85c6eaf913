import test_tabs { BrowserTab, css }
import ../rules/helpers { record, study_with_mbeca }
import ../rules/renaming
import ../rules/study { KeptApart, Study }
import ../rules/study_files
import ../steps {
  add, backup_of, click_each, open_phone, open_study, preview, rename, restore, saved, scores,
  two_phones,
}

with test_tabs

const their_merge = "Money: merge dooh into doh"

// A has added B's interviews, and B has since merged dooh into doh. Returns A, and B's new backup.
fn after_their_merge() -> (BrowserTab, Text) {
  (a, b) = two_phones()
  _ = add(a, backup_of(b))
  click_each(b, "Spellings;Merge dooh into doh")
  (a, backup_of(b))
}

test "their merge is made only if it's ticked, and can be unmerged like any other" {
  set_time_limit(120s)
  (a, file) = after_their_merge()
  before = saved(a)
  expect preview(a, file) == "2 already here" and not a.is_checked(their_merge)
  a.click("Add to my study")
  expect saved(a) == before
  _ = preview(a, file)
  click_each(a, "{their_merge};Add to my study")
  expect scores(a).starts_with("doh 0.89; ganji 0.50; mullah")
  click_each(a, "Spellings;Unmerge dooh")
  expect scores(a).starts_with("doh 0.67; ganji 0.50; dooh 0.22")
}

test "their merge of a pair that's kept apart here is left out, and the page says so" {
  set_time_limit(120s)
  (a, file) = after_their_merge()
  click_each(a, "Spellings;Keep apart doh and dooh")
  before = saved(a)
  _ = preview(a, file)
  expect a.is_disabled(their_merge) and a.is_visible("Left out, since you keep doh and dooh apart.")
  a.click("Add to my study")
  expect saved(a) == before and a.is_visible("Left out, since your decisions win: dooh → doh.")
}

test "their merge isn't listed if it was made the other way here" {
  set_time_limit(120s)
  (a, file) = after_their_merge()
  click_each(a, "Spellings;Merge doh into dooh")
  expect preview(a, file) == "2 already here" and a.count(css(".offer")) == 0
  a.click("Add to my study")
  expect scores(a).starts_with("dooh 0.89")
}

test "ticking them all shows which are then left out, and one Undo takes back the rest" {
  var mine = Study(), theirs = Study()
  record(edit mine, "Kibera", "doh doo dooh mula mullah soo")
  mine.keep_apart(KeptApart(:money, "doh", "doo"))
  mine.merge(:money, "mula", "mullah")
  record(edit theirs, "Ngara", "doh")
  record(edit theirs, "Ngara", "soo")
  theirs.delete(1)
  theirs.merge(:money, "doo", "dooh")
  theirs.merge(:money, "dooh", "doh")
  for (a, b) in [("mula", "mullah"), ("doh", "soo")] { theirs.keep_apart(KeptApart(:money, a, b)) }

  tab = open_study(mine, "Records")
  before = saved(tab)
  expect preview(tab, study_files.backup(theirs)) == "1 new" and tab.is_enabled(their_merge)
  for is_ticked in [true, false, true] {
    tab.click("Tick them all")
    expect tab.is_checked("Money: keep doh and soo apart") == is_ticked
  }

  expect not tab.is_checked(their_merge)
  expect tab.texts(css(".offer > *")) == [
    "Money: merge doo into dooh",
    their_merge,
    "Left out, since you keep doh and doo apart.",
    "Money: keep mula and mullah apart",
    "Left out, since they’re one word here.",
    "Money: keep doh and soo apart",
  ]
  tab.click("Add to my study")
  expect tab.is_visible("Left out, since your decisions win: dooh → doh, mula ≠ mullah.")
  tab.click("Spellings")
  expect tab.texts(css(".pair")) == ["mula → mullah", "doo → dooh", "doh ≠ doo", "doh ≠ soo"]
  tab.click("Undo")
  expect saved(tab) == before
}

test "a long preview fits a phone, with its buttons in reach" {
  var mine = Study()
  for _ in 0..8 { record(edit mine, "Kibera", "doh {"mkwanja".repeat(12)}") }
  var theirs = copy mine
  for number in 1..=8 {
    theirs.reopen(number)
    theirs.change_open(open => open.add("soo"))
    theirs.finish()
  }

  theirs.merge(:money, "mkwanja".repeat(12), "doh")
  mine.delete(8)
  tab = open_study(mine, "Records")
  tab.resize(360, 700)
  expect preview(tab, study_files.backup(theirs)) == "7 different, 1 deleted here"
  expect not tab.overflows_horizontally(css(".scrolls"))
  for target in [css(".counts"), "Add to my study"] {
    box = tab.bounding_box(target)
    expect box.y > 0.0 and box.y + box.height < 700.0 and box.x + box.width < 360.0
  }

  click_each(tab, "Tick them all;Add to my study")
  expect tab.is_visible("Made the changes that you ticked.")
}

const their_rename = "Money: rename mbeca to mbesha"

test "a rename lasts through a reload and a restore, and is added only if it's ticked" {
  set_time_limit(120s)
  tab = open_study(study_with_mbeca(), "Words")
  (second, third) = (open_phone("B"), open_phone("C"))
  restore(third, backup_of(tab))
  tab.click("Words")
  rename(tab, "mbeca", "mbesha")
  tab.reload()
  file = backup_of(tab)
  restore(second, file)
  expect scores(second) == "ganji 0.56; doh 0.50; mbesha 0.44"

  expect preview(third, file) == "4 already here" and third.texts(css(".offer")) == [their_rename]
  expect not third.is_checked(their_rename)
  third.click("Add to my study")
  expect scores(third) == "ganji 0.56; doh 0.50; mbeca 0.44"
  _ = preview(third, file)
  click_each(third, "{their_rename};Add to my study")
  expect scores(third) == "ganji 0.56; doh 0.50; mbesha 0.44" and saved(third) == saved(tab)
  expect preview(third, file) == "4 already here" and third.count(css(".offer")) == 0
}

test "a merge that's ticked without the rename before it goes by their new name" {
  var theirs = study_with_mbeca()
  renaming.rename(edit theirs, :money, "mbeca", "mbesha")
  theirs.merge(:money, "ganji", "mbesha")
  colleague = open_phone("B")
  restore(colleague, study_files.backup(theirs))
  expect scores(colleague) == "mbesha 0.83; doh 0.50"

  tab = open_study(study_with_mbeca(), "Records")
  expect preview(tab, backup_of(colleague)) == "4 already here"
  expect tab.texts(css(".offer")) == [their_rename, "Money: merge ganji into mbesha"]
  click_each(tab, "Money: merge ganji into mbesha;Add to my study")
  expect scores(tab) == "mbesha 0.56; doh 0.50; mbeca 0.44"
}

test "the preview says which renames would merge words, and which are left out" {
  var mine = study_with_mbeca(), theirs = study_with_mbeca()
  record(edit mine, "Ngara", "mbesha")
  mine.keep_apart(KeptApart(:money, "ganji", "ganjii"))
  mine.merge(:money, "dough", "chapaa")
  for (word, name) in [("mbeca", "mbesha"), ("ganji", "ganjii"), ("doh", "dough")] {
    renaming.rename(edit theirs, :money, word, name)
  }

  tab = open_study(mine, "Records")
  _ = preview(tab, study_files.backup(theirs))
  expect tab.texts(css(".offer > *")) == [
    their_rename,
    "This merges words that are separate here. You can unmerge them on Spellings.",
    "Money: rename ganji to ganjii",
    "Left out, since you keep ganji and ganjii apart.",
    "Money: rename doh to dough",
    "Left out. That name is taken, since dough counts as chapaa.",
  ]
  click_each(tab, "Tick them all;Add to my study")
  expect tab.is_visible("Left out, since your decisions win: ganji → ganjii, doh → dough.")
  expect scores(tab) == "mbesha 0.58; ganji 0.42; doh 0.38"
  tab.click("Spellings")
  expect tab.texts(css(".merged .pair")) == ["dough → chapaa", "mbeca → mbesha"]
}
