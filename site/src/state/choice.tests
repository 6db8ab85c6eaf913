// Which study each of several open tabs records into.
import random
import test_tabs { BrowserTab, css, open_tab }
import ../rules/helpers { details }
import ../rules/sample { sample_study }
import ../rules/study { Study }
import ../rules/study_files
import ../steps { click_each, open_pad, open_study, restore, spoken, switch_study, type_words }

with test_tabs

fn on_the_pad() -> Study {
  var study = Study()
  study.start(details("Kibera"), "stamp")
  study
}

type Happening = word | switch | restore_the_other | reload | new_tab

test "each tab records into the study that it opened on or chose, whatever the others do" {
  set_time_limit(180s)
  var tabs: List<BrowserTab> = [open_study(on_the_pad(), "Pad"), open_tab("/")]
  var in_sample: List<Bool> = [false, false], chosen_last = false

  // The sample's pad starts with five words.
  var own_words = 0, sample_words = 5
  var rng = random.new(each(0..6))
  for _ in 0..12 {
    at = rng.below(tabs.size)
    match Happening.all[rng.below(Happening.all.size)] {
      :word => {
        tabs[at].click("Add doh")
        if in_sample[at] { sample_words += 1 } else { own_words += 1 }
      }
      :switch => {
        chosen_last = not in_sample[at]
        in_sample[at] = chosen_last
        switch_study(tabs[at], chosen_last)
      }
      :restore_the_other => {
        chosen_last = not in_sample[at]
        in_sample[at] = chosen_last
        study = if chosen_last { sample_study() } else { on_the_pad() }
        restore(tabs[at], study_files.backup(study, is_sample: chosen_last))
        click_each(tabs[at], if chosen_last { "Pad" } else { "Replace it;Pad" })
        if chosen_last { sample_words = 5 } else { own_words = 0 }
      }
      :reload => tabs[at].reload()
      :new_tab => {
        tabs[at].close()
        tabs[at] = open_tab("/")
        in_sample[at] = chosen_last
      }
    }

    for which, tab in tabs {
      expect tab.is_visible("A made-up sample.") == in_sample[which]
      expect spoken(tab).size == (if in_sample[which] { sample_words } else { own_words })
    }
  }
}

test "a tab that never chose keeps what it opened on, and a new tab takes the latest choice" {
  idle = open_tab("/")
  open_tab("/").click("Go to my own study")
  idle.reload()
  expect idle.is_visible("A made-up sample.")
  expect open_tab("/").is_visible("Who’s next?")
}

test "a choice is the latest even if its tab slept through another's" {
  tab = open_study(on_the_pad(), "Pad")
  tab.store(:unsent, "shows-sample", "true")
  tab.store(:unsent, "shows-sample", "false", is_heard: false)
  switch_study(tab, to_sample: true)
  expect open_tab("/").is_visible("A made-up sample.")
}

test "another tab's work on the other study leaves Undo alone" {
  tabs = [open_study(on_the_pad(), "Pad"), open_tab("/")]
  switch_study(tabs[1], to_sample: true)
  for tab in tabs { tab.click("Add doh") }
  for tab in tabs { tab.click("Undo") }
  expect spoken(tabs[0]).is_empty() and spoken(tabs[1]).size == 5
}

test "looking at the sample in one tab leaves another's interview alone" {
  mine = open_pad("doh")
  mine.type("Word", "gan")
  other = open_tab("/#records")
  other.click("Look at the sample study")
  expect mine.value("Word") == "gan"
  type_words(mine, "ganji")
  for tab in [mine, other] { tab.reload() }
  expect mine.is_visible("Interview 1 · Kibera") and spoken(mine) == ["doh", "ganji"]
  other.click("Pad")
  expect other.is_visible("A made-up sample.") and not mine.is_visible("A made-up sample.")
  expect spoken(other) == ["chapaa", "dooh", "mavumba", "doh", "ganji"]
}
