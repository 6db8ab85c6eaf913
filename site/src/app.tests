import test_tabs { css, open_tab }
import ./steps { click_each, open_empty_study, scores, spoken, start, type_words }

with test_tabs

test "a first visit shows the sample, and none of it follows into one's own study" {
  tab = open_tab("/")
  expect tab.is_visible("A made-up sample.")
  tab.click("Add mbesha")
  expect spoken(tab) == ["chapaa", "dooh", "mavumba", "doh", "ganji", "mbesha"]
  tab.click("Go to my own study")
  tab.reload()
  expect not tab.is_visible("A made-up sample.")
  start(tab, "Kibera")
  expect tab.is_visible("Interview 1 · Kibera") and tab.count(css(".tile")) == 5
}

test "the example in README.md runs as shown" {
  tab = open_empty_study()
  for (neighborhood, words) in [("Kibera", "doh ganji chapaa?"), ("Dandora", "ganji dooh mullah")] {
    start(tab, neighborhood)
    type_words(tab, words)
    tab.click("Finish interview")
  }

  unmerged = "ganji 0.75; doh 0.50; dooh 0.33; mullah 0.17; chapaa 0.00"
  expect scores(tab) == unmerged
  tab.click("Spellings")
  expect tab.texts(css(".proposal .word")) == ["doh", "dooh"]
    and tab.screen().contains("Merge into doh")
  tab.click("Merge dooh into doh")
  expect scores(tab) == "doh 0.83; ganji 0.75; mullah 0.17; chapaa 0.00"
  click_each(tab, "Spellings;Unmerge dooh")
  expect scores(tab) == unmerged
}

test "every screen fits a phone and a tablet, and opens at its top" {
  set_time_limit(120s)
  tab = open_tab("/")
  tab.resize(each(360, 780), 700)
  for screen in Screen.all {
    tab.scroll_by(css("h1"), 0.0, 400.0)
    tab.click(screen.label)
    expect not tab.overflows_horizontally(css("html"))
    expect tab.bounding_box(css("h1")).y > 50.0
  }
}

test "random use of any screen never panics" {
  set_time_limit(180s)
  tab = open_tab("/#{Screen.all[each(0..Screen.all.size)].name}")
  tab.run_random_steps(40)
}

// The growth curve's tooltips are the exception, and growth.tests finds what they say elsewhere.
test "no screen has a tooltip that a keyboard can't reach" {
  tab = open_tab("/#{Screen.all[each(0..Screen.all.size)].name}")
  expect tab.count(css("[data-tip]")) > 0
  expect tab.count(css("[data-tip]:not(button, a, [tabindex], .tips span)")) == 0
}
