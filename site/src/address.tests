import test_tabs { css, open_tab }
import ./views/reading { names, pressed, subhead }

with test_tabs

test "a reload keeps the chart and its style, but not an open offer" {
  tab = open_tab("/")
  for label in ["1990s", "Steals", "Total", "6,000 minutes", "Top 5"] { tab.click(label) }
  tab.click("1950s, blocked by measure, minimum")
  expect tab.address() == "/?chart=steals-1990-1999-total-minutes_6000-top_5-wide-color"
  tab.reload()
  expect pressed(tab) == ["Steals", "1990s", "Total", "6,000 minutes"] and names(tab).size == 5
  expect tab.is_disabled("Undo") and tab.count(css(".toast, .offer")) == 0
}

test "a link can't get around the rules" {
  tab = open_tab("/?chart=threes-1951-2026-total-anyone-top_5-wide-color")
  expect tab.has_text(css(".toast"), "can’t be shown. There was no three-point line until 1987.")
  expect subhead(tab) == "Blocks per game, 1968–2026" and names(tab).size == 10
}

test "a damaged link says so" {
  tab = open_tab(
    each("/?chart=points-1951", "/?chart=points-2000-1990-total-anyone-top_5-wide-color")
  )
  expect tab.has_text(css(".toast"), "Part of it is missing or misspelled.")
  expect subhead(tab) == "Blocks per game, 1968–2026"
}
