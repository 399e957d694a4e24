import test_tabs { css, open_tab }
import ../helpers/reading { footnote, names, offer, subhead }

with test_tabs

test "the footnote follows the length of the chart" {
  tab = open_tab("/")
  expect footnote(tab).contains("†")
  tab.click("Top 5")
  expect names(tab).size == 5 and footnote(tab).contains("Top 5 of 245 ")
  expect not footnote(tab).contains("†")
}

test "each style keeps the others" {
  tab = open_tab("/")
  tab.click("Top 15")
  tab.click("Narrow")
  tab.click("Mono")
  expect tab.attribute(css(".bar[fill='#1a1a1a']"), "width") == "142"
  expect tab.count(css(".bar[fill='#b3b3b3']")) == 14
}

test "an accepted offer is undone in one step, and a refusal takes none" {
  tab = open_tab("/")
  tab.click(css(".option", text: "Blocks"))
  tab.click("Turnovers, blocked by seasons")
  expect tab.is_disabled("Undo")
  tab.click("Change seasons to 1979–2026")
  tab.click("Steals, blocked by seasons, records")
  tab.press("ctrl+z")
  expect subhead(tab) == "Blocks per game, 1968–2026" and offer(tab) == ""
  expect tab.is_disabled("Undo")
  tab.click("Redo")
  expect subhead(tab) == "Turnovers per game, 1979–2026"
}

test "a drag redraws the chart as it goes, and is undone in one step" {
  tab = open_tab("/")
  slider = css(".slider")
  box = tab.bounding_box(slider)
  tab.point_at(slider, box.width - 8.0, box.height / 2.0)
  tab.pointer_down()
  tab.point_at(slider, box.width - 50.0, box.height / 2.0)
  partway = subhead(tab)
  tab.point_at(slider, box.width - 120.0, box.height / 2.0)
  tab.pointer_up()
  expect partway != "Blocks per game, 1968–2026" and partway != subhead(tab)
  tab.click("Undo")
  expect subhead(tab) == "Blocks per game, 1968–2026" and tab.value("Final season") == "2026"
}

test "a change of style, and each finished move of a thumb, is its own step" {
  tab = open_tab("/")
  tab.click("Top 5")
  tab.press_in("First season", "right")
  tab.press_in("First season", "right")
  tab.click("Undo")
  expect subhead(tab) == "Blocks per game, 1969–2026"
  tab.click("Undo")
  expect names(tab).size == 5
  tab.click("Undo")
  expect names(tab).size == 10
}
