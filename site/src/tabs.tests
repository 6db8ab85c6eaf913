// Which study each of several open tabs records into.
import random
import test_tabs { BrowserTab, css, open_tab }
import ./rules/helpers { details }
import ./rules/sample { sample_study }
import ./rules/study { Study }
import ./rules/study_files
import ./steps { click_each, open_study, restore, spoken, switch_study }

with test_tabs

fn on_the_pad() -> Study {
  var study = Study()
  study.start(details("Kibera"), "stamp")
  study
}

type Happening = word | switch | restore_the_other | reload | new_tab

test "each tab records into the study that it opened on or chose, whatever the others do" {
  set_time_limit(180s)
  var tabs: List<BrowserTab> = [open_study(on_the_pad(), "Pad"), open_tab("/")]
  var in_sample: List<Bool> = [false, false], latest_choice = false

  // The sample's pad starts with five words.
  var own_words = 0, sample_words = 5
  var rng = random.new(each(0..6))
  for _ in 0..12 {
    at = rng.below(tabs.size)
    match Happening.all[rng.below(Happening.all.size)] {
      :word => {
        tabs[at].click("Add doh")
        if in_sample[at] { sample_words += 1 } else { own_words += 1 }
      }
      :switch => {
        latest_choice = not in_sample[at]
        in_sample[at] = latest_choice
        switch_study(tabs[at], latest_choice)
      }
      :restore_the_other => {
        latest_choice = not in_sample[at]
        in_sample[at] = latest_choice
        study = if latest_choice { sample_study() } else { on_the_pad() }
        restore(tabs[at], study_files.backup(study, is_sample: latest_choice))
        click_each(tabs[at], if latest_choice { "Pad" } else { "Replace it;Pad" })
        if latest_choice { sample_words = 5 } else { own_words = 0 }
      }
      :reload => tabs[at].reload()
      :new_tab => {
        tabs[at].close()
        tabs[at] = open_tab("/")
        in_sample[at] = latest_choice
      }
    }

    for which, tab in tabs {
      expect tab.is_visible("A made-up sample.") == in_sample[which]
      expect spoken(tab).size == (if in_sample[which] { sample_words } else { own_words })
    }
  }
}

test "a tab that never chose keeps what it opened on, and a new tab takes the latest choice" {
  idle = open_tab("/")
  open_tab("/").click("Go to my own study")
  idle.reload()
  expect idle.is_visible("A made-up sample.")
  expect open_tab("/").is_visible("Who’s next?")
}

test "a choice is the latest even if its tab slept through another's" {
  tab = open_study(on_the_pad(), "Pad")
  tab.store(:unsent, "shows-sample", "true")
  tab.store(:unsent, "shows-sample", "false", is_heard: false)
  switch_study(tab, to_sample: true)
  expect open_tab("/").is_visible("A made-up sample.")
}

test "another tab's work on the other study leaves Undo alone" {
  tabs = [open_study(on_the_pad(), "Pad"), open_tab("/")]
  switch_study(tabs[1], to_sample: true)
  for tab in tabs { tab.click("Add doh") }
  for tab in tabs { tab.click("Undo") }
  expect spoken(tabs[0]).is_empty() and spoken(tabs[1]).size == 5
}
