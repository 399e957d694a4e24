// These tests are about the form of a link, so they write each one out in full.
import test_tabs { css, open_tab }
import ./helpers/reading { chart_text, featuring, footnote, names, pressed, subhead }
import ./helpers/steps { feature }
import ./league/archive

with test_tabs

const opening_link = "/?chart=blocks-1968-2026-per_game-games_400-top_10-wide-color"

test "a reload keeps the chart and its style, but not an open offer" {
  tab = open_tab("/")
  for label in ["1990s", "Steals", "Total", "6,000 minutes", "Top 5"] { tab.click(label) }
  tab.click("1950s, blocked by measure, minimum")
  expect tab.address() == "/?chart=steals-1990-1999-total-minutes_6000-top_5-wide-color"
  tab.reload()
  expect pressed(tab) == ["Steals", "1990s", "Total", "6,000 minutes", "Complete only"]
    and names(tab).size == 5
  expect tab.is_disabled("Undo") and tab.count(css(".toast, .offer")) == 0
}

test "a link can't get around the rules" {
  tab = open_tab("/?chart=threes-1951-2026-total-anyone-top_5-wide-color")
  expect tab.has_text(css(".toast"), "can’t be shown. There was no three-point line until 1987.")
  expect subhead(tab) == "Blocks per game, 1968–2026" and names(tab).size == 10
}

test "a damaged link says so" {
  tab = open_tab(
    each("/?chart=points-1951", "/?chart=points-2000-1990-total-anyone-top_5-wide-color")
  )
  expect tab.has_text(css(".toast"), "Part of it is missing or misspelled.")
  expect subhead(tab) == "Blocks per game, 1968–2026"
}

test "Undo, Redo, a reload and the link all keep the records" {
  tab = open_tab("/")
  tab.click("What survives")
  expect tab.address() == "{opening_link}-surviving"
  chart = chart_text(tab)
  tab.click("Undo")
  expect tab.address() == opening_link and footnote(tab).contains("Top 10 of 245 ")
  tab.click("Redo")
  tab.reload()
  expect chart_text(tab) == chart and pressed(tab).has("What survives")
  tab.visit(opening_link)
  expect pressed(tab).has("Complete only")
}

test "a link to a total of what survives is refused" {
  tab = open_tab("/?chart=points-1951-2026-total-anyone-top_10-wide-color-surviving")
  expect tab.has_text(css(".toast"), "shown. A total that skips a season would count it as zero.")
  expect subhead(tab) == "Blocks per game, 1968–2026"
}

test "the link ends with the featured man, and a reload keeps him" {
  tab = open_tab("/")
  feature(tab, "Jerome Ingalls")
  expect tab.address() == "{opening_link}&player=Jerome_Ingalls"
  chart = chart_text(tab)
  tab.reload()
  expect chart_text(tab) == chart and featuring(tab) == "Featuring Jerome Ingalls"
  expect tab.is_disabled("Undo") and tab.count(css(".toast")) == 0
  tab.click("What survives")
  expect tab.address() == "{opening_link}-surviving&player=Jerome_Ingalls"
  tab.click("Clear")
  expect tab.address() == "{opening_link}-surviving"
}

test "a link can feature a man who isn't ranked" {
  tab = open_tab("{opening_link}&player=Hank_Sobczak")
  expect featuring(tab).starts_with("Featuring Hank Sobczak, who isn’t ranked.")
}

test "a link is refused whole if its man or its chart won't do" {
  steals = "/?chart=steals-1990-1999-total-anyone-top_5-wide-color"
  (link, reason) = each(
    ("{steals}&player=Nobody_Atall", "Nobody in the league is called “Nobody Atall”."),
    ("{steals}&player=Jerome", "Nobody in the league is called “Jerome”."),
    ("{steals}&player=", "Nobody in the league is called “”."),
    (
      "{steals}-surviving&player=Jerome_Ingalls",
      "A total that skips a season would count it as zero.",
    ),
    ("/?player=Jerome_Ingalls", "Part of it is missing or misspelled."),
  )
  tab = open_tab(link)
  expect tab.has_text(css(".toast"), "can’t be shown. {reason}")
  expect subhead(tab) == "Blocks per game, 1968–2026" and featuring(tab) == ""
}

test "no name has an underscore, which a link would read back as a space" {
  expect archive.all_players().all(player => not player.name().has('_'))
}
