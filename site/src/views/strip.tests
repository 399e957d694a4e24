// The strip of seasons, which shows where the records run out.
import test_tabs { BrowserTab, css, open_tab, role, wait }

with test_tabs

test "the strip shows each record's seasons, and lights those that the chart counts" {
  tab = open_tab("/")
  expect tab.count(css(".track-scoring .cell")) == 76
  expect tab.count(css(".track-assists .cell")) == 73
  expect tab.count(css(".track-steals .cell")) == 55
  expect tab.texts(css(".track-threes .gap")) == ["no line until 1987"]
  expect tab.texts(css(".needed .track-name")) == ["Games, scoring", "Blocks"]
  expect tab.attribute(css(".track-blocks .torn"), "data-tip")
    == "One club, the Foundrymen, lost its blocks for 1972."
  tab.click("1990s")
  tab.click("Per 36 minutes")
  tab.click("6,000 minutes")
  expect tab.texts(css(".needed .track-name")) == ["Blocks", "Minutes"]
  expect tab.count(css(".counted")) == 20
}

test "the strip's frame lines up with the seasons that count" {
  tab = open_tab("/")
  tab.click("1990s")
  cells = tab.bounding_boxes(css(".track-blocks .counted"))
  frame = tab.bounding_box(css(".frames .chosen"))
  expect (frame.x - cells[0].x).abs() < 1.0
  expect (frame.x + frame.width - cells[9].x - cells[9].width).abs() < 1.0
}

test "a blocked span is outlined where it would fall" {
  tab = open_tab("/")
  tab.click("1960s, blocked by measure")
  cells = tab.bounding_boxes(css(".track-scoring .cell"))
  frame = tab.bounding_box(css(".frames .refused"))
  expect (frame.x - cells[9].x).abs() < 1.0 and (frame.x + frame.width - cells[19].x).abs() < 1.0
}

// Every tooltip that she sees as she tabs from the measures to the slider.
fn tips_by_keyboard(tab: BrowserTab) -> Text {
  var seen = List<Text>()
  tab.focus("Free throws")
  while not tab.is_focused("First season") {
    tab.press("tab")
    wait(1s)
    seen.extend(tab.texts(role(:tooltip)))
  }

  seen.join(" ")
}

test "the keyboard can find out what a torn season means" {
  expect tips_by_keyboard(open_tab("/"))
    .contains("One club, the Foundrymen, lost its blocks for 1972.")
}

test "whatever a tooltip tells the mouse, it tells the keyboard and a screen reader" {
  tab = open_tab("/")
  by_keyboard = tips_by_keyboard(tab)
  expect tab.count(css("[data-tip]")) == tab.count(css(".strip [data-tip]"))

  var tips = 0
  for track in Track.all {
    row = ".track-{track.name} .cells"
    for position in 1..=tab.count(css("{row} > *")) {
      tip = tab.attribute(css("{row} > :nth-child({position})"), "data-tip") else continue
      expect by_keyboard.contains(tip) and tab.name_of(css(row)).contains(tip)
      tips += 1
    }
  }

  // There are eight gaps and three lost pages.
  expect tips == 11
}
