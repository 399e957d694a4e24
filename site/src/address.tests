import test_tabs { css, open_tab }
import ./views/reading { footnote, names, pressed, subhead }

with test_tabs

test "a reload keeps the chart and its style, but not an open offer" {
  tab = open_tab("/")
  for label in ["1990s", "Steals", "Total", "6,000 minutes", "Top 5"] { tab.click(label) }
  tab.click("1950s, blocked by measure, minimum")
  expect tab.address() == "/?chart=steals-1990-1999-total-minutes_6000-top_5-wide-color"
  tab.reload()
  expect pressed(tab) == ["Steals", "1990s", "Total", "6,000 minutes", "Complete only"]
    and names(tab).size == 5
  expect tab.is_disabled("Undo") and tab.count(css(".toast, .offer")) == 0
}

test "a link can't get around the rules" {
  tab = open_tab("/?chart=threes-1951-2026-total-anyone-top_5-wide-color")
  expect tab.has_text(css(".toast"), "can’t be shown. There was no three-point line until 1987.")
  expect subhead(tab) == "Blocks per game, 1968–2026" and names(tab).size == 10
}

test "a damaged link says so" {
  tab = open_tab(
    each("/?chart=points-1951", "/?chart=points-2000-1990-total-anyone-top_5-wide-color")
  )
  expect tab.has_text(css(".toast"), "Part of it is missing or misspelled.")
  expect subhead(tab) == "Blocks per game, 1968–2026"
}

test "Undo, Redo, a reload and the link all keep the records" {
  tab = open_tab("/")
  link = "/?chart=blocks-1968-2026-per_game-games_400-top_10-wide-color"
  tab.click("What survives")
  expect tab.address() == "{link}-surviving"
  chart = tab.texts(css(".chart text"))
  tab.click("Undo")
  expect tab.address() == link and footnote(tab).contains("Top 10 of 245 ")
  tab.click("Redo")
  tab.reload()
  expect tab.texts(css(".chart text")) == chart and pressed(tab).has("What survives")
  tab.visit(link)
  expect pressed(tab).has("Complete only")
}

test "a link to a total of what survives is refused" {
  tab = open_tab("/?chart=points-1951-2026-total-anyone-top_10-wide-color-surviving")
  expect tab.has_text(css(".toast"), "shown. A total that skips a season would count it as zero.")
  expect subhead(tab) == "Blocks per game, 1968–2026"
}
