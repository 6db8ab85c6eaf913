// How long "I suggested it" lasts.
import test_tabs { BrowserTab, css, open_tab, wait }
import ../rules/helpers { study_with_mbeca }
import ../steps {
  backup_of, click_each, open_pad, open_phone, open_study, restore, scores, spoken, type_words,
}

with test_tabs

fn is_on(tab: BrowserTab) -> Bool { tab.attribute("I suggested it", "aria-pressed") == "true" }

test "the switch lasts through a reload, and the next interview starts with it off" {
  tab = open_pad("doh")
  tab.click("I suggested it")
  type_words(tab, "ganji")
  tab.reload()
  was_on = is_on(tab)
  type_words(tab, "chapaa")
  tab.click("Finish interview")
  expect scores(tab) == "doh 1.00; chapaa 0.00; ganji 0.00" and was_on
  click_each(tab, "Pad;Start interview")
  expect not is_on(tab)
}

// All that can come between the switch and the next word, in one interview.
type Interruption =
  | reload
  | undo
  | undo_and_redo
  | edit_details
  | look_at_the_sample
  | finish_and_undo
  | restore_earlier_backup
  | go_to_open_tab
  | go_to_new_tab
  | go_to_another_browser

test "whatever comes between, the next words are prompts just if the switch was last put on" {
  set_time_limit(120s)
  var tab = open_pad("doh")
  is_wanted = each(true, false)
  if not is_wanted { tab.click("I suggested it") }
  (earlier, other) = (backup_of(tab), open_tab("/"))
  click_each(tab, "Pad;Add ganji")
  tab.click(if is_wanted { "I suggested it" } else { "They said it" })

  match Interruption.all[each(0..Interruption.all.size)] {
    :reload => tab.reload()
    :undo => tab.click("Undo")
    :undo_and_redo => click_each(tab, "Undo;Redo")
    :edit_details => click_each(tab, "Edit details;Friends;Save details")
    :look_at_the_sample =>
      click_each(tab, "Records;Look at the sample study;Go to my own study;Pad")
    :finish_and_undo => click_each(tab, "Finish interview;Undo")
    :restore_earlier_backup => {
      restore(tab, earlier)
      click_each(tab, "Replace it;Pad")
    }
    :go_to_open_tab => tab = other
    :go_to_new_tab => tab = open_tab("/")
    :go_to_another_browser => {
      file = backup_of(tab)
      tab = open_phone("B")
      restore(tab, file)
      tab.click("Pad")
    }
  }

  type_words(tab, "soo")
  expect tab.texts(css(".spoken.prompted .word")).has("soo") == is_wanted
  expect spoken(tab).has("soo") and is_on(tab) == is_wanted
}

test "however an interview ends, the next one on the pad starts with the switch off" {
  set_time_limit(120s)
  tab = open_pad("doh")
  tab.click("I suggested it")
  click_each(
    tab,
    each(
      "Finish interview;Start interview",
      "Finish interview;Records;Correct interview 1",
      "Discard;Discard it;Records;Look at the sample study;Pad",
    ),
  )
  expect not is_on(tab)
  tab.reload()
  expect not is_on(tab)
}

test "Undo takes back the last word, and not the switch" {
  tab = open_pad("doh")
  click_each(tab, "I suggested it;Undo")
  expect tab.is_visible("Undid adding doh.") and spoken(tab).is_empty() and is_on(tab)
}

test "undoing a saved correction puts it back on the pad, with the switch as it was" {
  tab = open_study(study_with_mbeca(), "Records")
  click_each(tab, "Correct interview 3;I suggested it;Add doh;Save changes")
  expect scores(tab) == "ganji 0.56; doh 0.50; mbeca 0.44"
  click_each(tab, "Undo;Pad")
  expect spoken(tab) == ["ganji", "mbeca", "doh"] and is_on(tab) and tab.is_visible("Save changes")
}

test "a restored pad with no words is another interview, so it starts with the switch off" {
  tab = open_pad()
  tab.click("I suggested it")
  restore(tab, backup_of(tab))
  click_each(tab, "Replace it;Pad")
  expect not is_on(tab)
}
