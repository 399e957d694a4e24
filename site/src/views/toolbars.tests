// The buttons for the chart's style. undo.tests has Undo and Redo.
import test_tabs { css, open_tab }

with test_tabs

test "choosing a length, a width or an ink keeps the other two" {
  tab = open_tab("/")
  tab.click("Top 15")
  tab.click("Narrow")
  tab.click("Mono")
  expect tab.attribute(css(".bar[fill='#1a1a1a']"), "width") == "142"
  expect tab.count(css(".bar[fill='#b3b3b3']")) == 14
}
