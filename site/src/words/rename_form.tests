import test_tabs { BrowserTab, css, open_tab, role }
import ../rules/helpers { study_with_mbeca }
import ../steps { click_each, open_study, rename, saved, scores, start, type_words }

with test_tabs

fn open_words() -> BrowserTab { open_study(study_with_mbeca(), "Words") }

fn scores_csv(tab: BrowserTab) -> Text {
  click_each(tab, "Records;Export;Scores, as CSV")
  tab.downloads().last()?.text().replace(`"`, "") else panic("it was downloaded")
}

fn tiles(tab: BrowserTab) -> Text { tab.texts(css(".tile .word")).join(" ") }

test "a renamed word has its new name in all the results, and in no other topic" {
  set_time_limit(120s)
  tab = open_words()
  tab.click(role(:button, "mbeca"))
  expect tab.value("Name") == "mbeca"
  tab.type("Name", " Mbesha ")
  tab.press("enter")
  expect tab.is_visible("Renamed mbeca to mbesha.")
  expect scores(tab) == "ganji 0.56; doh 0.50; mbesha 0.44"
  for screen in ["Spellings", "Places", "Growth"] {
    tab.click(screen)
    shown = tab.texts(css(".results"))[0]
    expect shown.contains("mbesha") and shown.contains("mbeca") == (screen == "Spellings")
    expect not shown.replace("mbeca counts as mbesha", "").contains("mbeca")
  }

  tab.click("Places")
  expect tab.texts(css(".signature .word")).sorted() == ["doh", "mbesha"]
  expect scores_csv(tab).lines().has("money,mbesha,0.4444,2,1,1,3")
  tab.click("Words")
  tab.click(role(:button, "mbesha"))
  expect tab.is_visible("Written as mbeca") and tab.value("Name") == "mbesha"
  click_each(tab, "Close;Friends")
  expect scores(tab) == "beshte 1.00; mbeca 0.50"
}

test "tapping its tile or typing either name counts as the renamed word" {
  set_time_limit(120s)
  tab = open_words()
  rename(tab, "mbeca", "mbesha")
  click_each(tab, "Pad;Money")
  start(tab, "Dandora")
  expect tiles(tab) == "chapaa doh ganji mbesha mkwanja mullah"
  typed = each("", "mbeca", "Mbesha", "mbeca mbesha")
  if typed.is_empty() { tab.click("Add mbesha") } else { type_words(tab, typed) }
  tab.click("Finish interview")
  expect scores(tab) == "mbesha 0.58; ganji 0.42; doh 0.38"
}

test "a rename holds for every neighborhood, and for a tile that the pad starts with" {
  set_time_limit(120s)
  tab = open_words()
  tab.type("Neighborhood", "Kibera")
  rename(tab, "ganji", "ganjii")
  tab.type("Neighborhood", "Dandora")
  expect scores(tab) == "ganjii 1.00; mbeca 0.00"
  tab.type("Neighborhood", "All neighborhoods")
  expect scores(tab) == "ganjii 0.56; doh 0.50; mbeca 0.44"
  click_each(tab, "Pad;Money")
  start(tab, "Dandora")
  expect tiles(tab) == "chapaa doh ganjii mbeca mkwanja mullah"
}

test "a blank name, a question and the present name each change nothing, and the page says why" {
  tab = open_words()
  before = saved(tab)
  tab.click(role(:button, "mbeca"))
  for (typed, reason) in [
    ("   ", "A name can’t be blank."),
    ("mbesha?", "A name can’t end in a question mark, which marks a word that you suggested."),
    ("MBECA", "That’s its name already."),
  ] {
    tab.type("Name", typed)
    expect tab.count(css(".rename .alert")) == 0
    tab.click("Rename")
    expect tab.texts(css(".rename .alert")) == [reason] and saved(tab) == before
  }

  tab.click("Close")
  expect tab.is_disabled("Undo")
}

test "a word can be renamed again, and back, and one Undo takes back one rename" {
  set_time_limit(120s)
  tab = open_words()
  before = scores_csv(tab)
  tab.click("Words")
  rename(tab, "mbeca", "mbesha")
  rename(tab, "mbesha", "mbesa")
  expect scores(tab) == "ganji 0.56; doh 0.50; mbesa 0.44"
  tab.click("Undo")
  expect tab.is_visible("Undid renaming mbesha to mbesa.")
  expect scores(tab) == "ganji 0.56; doh 0.50; mbesha 0.44"
  rename(tab, "mbesha", "mbeca")
  expect scores_csv(tab) == before and tab.downloads().size == 2
}

test "a name that's another word merges the two only after a question" {
  tab = open_words()
  before = saved(tab)
  rename(tab, "mbeca", "Doh")
  expect tab.is_visible("Merge mbeca into doh?")
  tab.click("Cancel")
  expect saved(tab) == before
  click_each(tab, "Rename;Merge them")
  expect tab.is_visible("Merged mbeca into doh.") and scores(tab) == "doh 0.67; ganji 0.50"
  click_each(tab, "Spellings;Unmerge mbeca")
  expect saved(tab) == before
}

test "a rename that can't be saved says so, and stays on the page" {
  tab = open_words()
  before = saved(tab)
  tab.set_storage_full(true)
  rename(tab, "mbeca", "mbesha")
  expect tab.is_visible("Renamed mbeca to mbesha, but that couldn’t be saved.")
  expect scores(tab) == "ganji 0.56; doh 0.50; mbesha 0.44" and saved(tab) == before
  expect tab.screen().contains("Your latest changes aren’t saved.")
}

test "two tabs that rename one word at once leave it with one name" {
  (tab, other) = (open_words(), open_tab("/#words"))
  other.click("Money")
  rename(tab, "mbeca", "doh")
  rename(other, "mbeca", "mbesha")
  tab.click("Merge them")
  expect tab.screen().contains("caught up instead of renaming mbeca to doh.")
  expect tab.texts(css(".headword")) == ["mbesha"] and tab.value("Name") == "mbesha"
  expect scores(other) == "ganji 0.56; doh 0.50; mbesha 0.44"
}

test "on a phone, the box and its button are above the keyboard, and big enough for a finger" {
  tab = open_words()
  tab.resize(360, 700)
  tab.click(role(:button, "mbeca"))
  tab.type("Name", "mbesha?")
  tab.click("Rename")
  for target in ["Name", "Rename", css(".rename .alert")] {
    box = tab.bounding_box(target)
    expect box.height >= 44.0 and box.y + box.height < 350.0
    expect box.x > 0.0 and box.x + box.width < 360.0
  }
}
