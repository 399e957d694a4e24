import test_tabs { BrowserTab, css, open_tab, role, wait }

with test_tabs

// Every tooltip that she sees as she tabs from the measures to the slider.
fn tips_by_keyboard(tab: BrowserTab) -> Text {
  var seen = List<Text>()
  tab.focus("Free throws")
  while not tab.is_focused("First season") {
    tab.press("tab")
    wait(1s)
    seen.extend(tab.texts(role(:tooltip)))
  }

  seen.join(" ")
}

test "the keyboard can find out what a torn season means" {
  expect tips_by_keyboard(open_tab("/"))
    .contains("One club, the Foundrymen, lost its blocks for 1972.")
}

test "whatever a tooltip tells the mouse, it tells the keyboard and a screen reader" {
  tab = open_tab("/")
  by_keyboard = tips_by_keyboard(tab)
  expect tab.count(css("[data-tip]")) == tab.count(css(".strip [data-tip]"))

  var tips = 0
  for track in Track.all {
    row = ".track-{track.name} .cells"
    for position in 1..=tab.count(css("{row} > *")) {
      tip = tab.attribute(css("{row} > :nth-child({position})"), "data-tip") else continue
      expect by_keyboard.contains(tip) and tab.name_of(css(row)).contains(tip)
      tips += 1
    }
  }

  // There are eight gaps and three lost pages.
  expect tips == 11
}
