import test_tabs { BrowserTab, css, open_tab, role, wait }

with test_tabs

// Every tooltip that she sees as she tabs from the measures to the slider.
fn tips_by_keyboard(tab: BrowserTab) -> Text {
  var seen = List<Text>()
  tab.focus("Free throws")
  while not tab.is_focused("First season") {
    tab.press("tab")
    wait(1s)
    seen.extend(tab.texts(role(:tooltip)))
  }

  seen.join(" ")
}

test "the keyboard can find out what a torn season means" {
  expect tips_by_keyboard(open_tab("/"))
    .contains("One club, the Foundrymen, lost its blocks for 1972.")
}
