import test_tabs { css, open_tab }
import ./steps { spoken, start }

with test_tabs

test "a first visit shows the sample, and none of it follows into one's own study" {
  tab = open_tab("/")
  expect tab.is_visible("A made-up sample.")
  tab.click("Add mbesha")
  expect spoken(tab) == ["chapaa", "dooh", "mavumba", "doh", "ganji", "mbesha"]
  tab.click("Go to my own study")
  tab.reload()
  expect not tab.is_visible("A made-up sample.")
  start(tab, "Kibera")
  expect tab.is_visible("Interview 1 · Kibera") and tab.count(css(".tile")) == 5
}
