// Moving one end of the span. dragging.tests, scrolling.tests, stepping.tests and typing.tests each
// have one way of doing that.
import test_tabs { open_tab }
import ../helpers/reading { offer, subhead }

with test_tabs

test "moving a thumb past the records leaves the chart alone, and declining puts it back" {
  tab = open_tab("/")
  tab.type("First season", "1990")
  expect subhead(tab) == "Blocks per game, 1990–2026"
  tab.type("First season", "1960")
  expect subhead(tab) == "Blocks per game, 1990–2026"
  tab.click("Leave it")
  expect tab.value("First season") == "1990" and tab.value("From") == "1990"
  tab.type("First season", "1960")
  tab.click("Use 1968–2026 instead")
  expect subhead(tab) == "Blocks per game, 1968–2026"
}

test "she can cross a gap by moving one end and then the other" {
  tab = open_tab("/")
  tab.click("Steals, blocked by seasons, records")
  tab.click("Change seasons to 1984–2026")
  tab.type("From", "1970")
  expect offer(tab).ends_with("Nobody counted steals in the scorers’ strike of 1982–1983.")
  tab.type("To", "1981")
  expect offer(tab) == "" and subhead(tab) == "Steals per game, 1970–1981"
}
