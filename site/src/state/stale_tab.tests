// What a tab does when it has slept through another tab's saves.
import json
import test_tabs { BrowserTab, css, role }
import ../rules/helpers { details, record }
import ../rules/study { KeptApart, Study }
import ../rules/study_files
import ../steps {
  click_each, open_study, preview, restore, saved, saved_study, spoken, start, type_words,
}

with test_tabs

fn one_on_the_pad() -> Study {
  var study = Study()
  study.start(details("Kibera"), "stamp")
  study.change_open(open => open.add("doh"))
  study
}

// The first interview has been finished, and the next volunteer is being asked about buses.
fn moved_on() -> Study {
  var study = one_on_the_pad()
  study.finish()
  study.start(details("Dandora", :buses), "stamp")
  study.change_open(open => open.add("mat"))
  study
}

fn sleep_through(tab: BrowserTab, study: Study) {
  tab.store(:unsent, "study", json.encode(study), is_heard: false)
}

fn says_it_caught_up(tab: BrowserTab, instead_of: Str) -> Bool {
  tab.is_visible(
    "Another tab had changed the study, so this one caught up instead of {instead_of}."
  )
}

test "a word never goes to another volunteer, or gets dropped unannounced" {
  tab = open_study(one_on_the_pad(), "Pad")
  var latest = moved_on()
  if each(false, true) { latest.finish() }
  sleep_through(tab, latest)
  if each(false, true) { type_words(tab, "ganji") } else { tab.click("Add ganji") }
  expect saved(tab) == json.encode(latest)
  expect says_it_caught_up(tab, "adding ganji")
}

test "one interview's details aren't written over another's" {
  tab = open_study(one_on_the_pad(), "Pad")
  sleep_through(tab, moved_on())
  tab.click("Edit details")
  tab.type("Volunteer", "V1")
  tab.click("Save details")
  expect saved(tab) == json.encode(moved_on())
  expect says_it_caught_up(tab, "changing the details")
}

test "another volunteer's interview isn't passed off as the one that was just started" {
  tab = open_study(Study(), "Pad")
  sleep_through(tab, one_on_the_pad())
  start(tab, "Ngara")
  expect says_it_caught_up(tab, "starting the interview") and spoken(tab) == ["doh"]
}

test "a restore asks before replacing work that this tab hadn't seen" {
  tab = open_study(Study(), "Records")
  sleep_through(tab, moved_on())
  restore(tab, `{"slang_listing_study": {}}`)
  expect tab.is_visible("Replace your own study?")
  expect saved(tab) == json.encode(moved_on())
}

test "a backup or an export has the work that this tab hadn't seen" {
  tab = open_study(Study(), "Records")
  sleep_through(tab, moved_on())
  click_each(tab, each("Back up", "Export;Interviews, as CSV", "Export;Scores, as CSV"))

  expect tab.downloads()[0].text().contains("doh")
}

// It has something for every control to act on.
fn busy_study() -> Study {
  var study = Study()
  record(edit study, "Kibera", "doh dooh mullah mula chapaa chapa")
  study.merge(:money, "dooh", "doh")
  study.keep_apart(KeptApart(:money, "chapa", "chapaa"))
  study.start(details("Kibera"), "stamp")
  for word in ["doh", "ganji"] { study.change_open(open => open.add(word)) }
  study
}

// Every way to change a study: the steps that lead up to it, and then those that make it.
const changes = [
  ("Pad", "Add mullah"),
  ("Pad", "Remove doh"),
  ("Pad", "I suggested doh"),
  ("Pad", "move"),
  ("Pad", "Edit details;Buses;Save details"),
  ("Pad", "Finish interview"),
  ("Pad", "Discard;Discard it"),
  ("Finish interview", "Start interview"),
  ("Spellings", "Merge mula into mullah"),
  ("Spellings", "Unmerge dooh"),
  ("Words;name mullah mulah;Rename;Spellings", "Free mullah"),
  ("Spellings", "Keep apart mullah and mula"),
  ("Spellings", "Reconsider chapa and chapaa"),
  ("Words;name mula mulah", "Rename"),
  ("Words;name mula doh;Rename", "Merge them"),
  ("Finish interview;Records", "Correct interview 1"),
  ("Records", "Delete interview 1;Delete"),
  ("Records;restore", "Replace it"),
  ("Records;add", "Add to my study"),
  ("Add mullah", "Undo"),
  ("Add mullah;Undo", "Redo"),
]

fn take_steps(tab: BrowserTab, steps: Str) {
  for step in steps.split(';') {
    match step {
      "move" => for key in ["space", "up", "space"] { tab.press_in("Move ganji", key) }
      "restore" => restore(tab, study_files.backup(Study()))
      "add" => {
        var theirs = Study()
        theirs.start(details("Ngara"), "theirs")
        theirs.finish()
        _ = preview(tab, study_files.backup(theirs))
      }
      else => if step.words().list() is ["name", word, name] {
        tab.click(role(:button, word))
        tab.type("Name", name)
      } else {
        tab.click(step)
      }
    }
  }
}

type Missed = nothing | a_word | the_next_interview | a_merge

test "any change is made if the tab was up to date, and otherwise none is, and the tab says so" {
  set_time_limit(120s)
  (lead_up, steps) = changes[each(0..changes.size)]
  missed = Missed.all[each(0..Missed.all.size)]
  tab = open_study(busy_study(), "Pad")
  take_steps(tab, lead_up)

  var latest = saved_study(tab)
  match missed {
    :nothing => {}
    :a_word => {
      latest.start(details("Dandora"), "stamp")
      latest.change_open(open => open.add("soo"))
    }
    :the_next_interview => {
      latest.finish()
      latest.start(details("Dandora"), "stamp")
    }
    :a_merge => latest.merge(:money, "soo", "mula")
  }

  sleep_through(tab, latest)
  take_steps(tab, steps)
  was_refused = saved(tab) == json.encode(latest)
  expect was_refused == (missed != :nothing)
  expect tab.screen().contains("Another tab had changed the study") == was_refused
}

test "a typed word that was refused stays in its field, if the interview is still there" {
  tab = open_study(one_on_the_pad(), "Pad")
  var latest = one_on_the_pad()
  latest.change_open(open => open.add("soo"))
  sleep_through(tab, latest)
  type_words(tab, "ganji")
  tab.press("enter")
  expect spoken(tab) == ["doh", "soo", "ganji"]
}

test "a tab that slept through the switch doesn't score the next prompt" {
  tab = open_study(one_on_the_pad(), "Pad")
  var latest = one_on_the_pad()
  latest.set_prompting(true)
  sleep_through(tab, latest)
  type_words(tab, "ganji")
  expect says_it_caught_up(tab, "adding ganji")
  tab.press("enter")
  expect tab.texts(css(".spoken.prompted .word")) == ["ganji"]
}

test "a tab that's behind switches its own interview, and never the next one" {
  tab = open_study(one_on_the_pad(), "Pad")
  is_same = each(true, false)
  var latest = if is_same { one_on_the_pad() } else { moved_on() }
  latest.change_open(open => open.add("soo"))
  sleep_through(tab, latest)
  tab.click("I suggested it")
  latest.set_prompting(is_same)
  expect saved(tab) == json.encode(latest)
  expect says_it_caught_up(tab, "switching who names the words") != is_same
}
