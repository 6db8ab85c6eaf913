// How long "I suggested it" lasts.
import test_tabs { BrowserTab, css }
import ../records/team_steps { click_each, scores }
import ../steps { open_empty_study, start, type_words }

with test_tabs

fn is_on(tab: BrowserTab) -> Bool { tab.attribute("I suggested it", "aria-pressed") == "true" }

test "the switch lasts through a reload, and the next interview starts with it off" {
  tab = open_empty_study()
  start(tab, "Kibera")
  type_words(tab, "doh")
  tab.click("I suggested it")
  type_words(tab, "ganji")
  tab.reload()
  was_on = is_on(tab)
  type_words(tab, "chapaa")
  tab.click("Finish interview")
  expect scores(tab) == "doh 1.00; chapaa 0.00; ganji 0.00" and was_on
  click_each(tab, "Pad;Start interview")
  expect not is_on(tab)
}
