// What makes one step of Undo. dragging.tests and featuring.tests have their own steps.
import test_tabs { css, open_tab }
import ../helpers/reading { names, offer, subhead }

with test_tabs

test "an accepted offer is undone in one step, and a refusal takes none" {
  tab = open_tab("/")
  tab.click(css(".option", text: "Blocks"))
  tab.click("Turnovers, blocked by seasons")
  expect tab.is_disabled("Undo")
  tab.click("Change seasons to 1979–2026")
  tab.click("Steals, blocked by seasons, records")
  tab.press("ctrl+z")
  expect subhead(tab) == "Blocks per game, 1968–2026" and offer(tab) == ""
  expect tab.is_disabled("Undo")
  tab.click("Redo")
  expect subhead(tab) == "Turnovers per game, 1979–2026"
}

test "a change of style, and each finished move of a thumb, is its own step of Undo" {
  tab = open_tab("/")
  tab.click("Top 5")
  tab.press_in("First season", "right")
  tab.press_in("First season", "right")
  tab.click("Undo")
  expect subhead(tab) == "Blocks per game, 1969–2026"
  tab.click("Undo")
  expect names(tab).size == 5
  tab.click("Undo")
  expect names(tab).size == 10
}
