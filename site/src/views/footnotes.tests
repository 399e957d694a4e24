// The footnote on charts of the whole league. words/footnote.tests tries it on small leagues.
import test_tabs { BrowserTab, open_tab }
import ../helpers/links { link }
import ../helpers/reading { footnote, names, offer }

with test_tabs

test "the footnote follows the length of the chart" {
  tab = open_tab("/")
  expect footnote(tab).contains("†")
  tab.click("Top 5")
  expect names(tab).size == 5 and footnote(tab).contains("Top 5 of 245 ")
  expect not footnote(tab).contains("†")
}

test "a count of those who qualify says so if it leaves out men with lost figures" {
  // Eleven played 800 games, and the eleventh is Dexter Cardenas.
  tab = open_tab(link("blocks-1970-1985-total-games_800"))
  expect footnote(tab).contains("All 10 who qualify and can be ranked are shown.")

  tab.visit(link("blocks-1968-1985-total-games_800"))
  tab.type("To", "1979")
  expect offer(tab).ends_with(
    "Only 3 players would qualify with 800 games in 1968–1979, "
      + "not counting 2 whose figures are lost, and a chart needs 5."
  )
}

fn daggered(tab: BrowserTab) -> List<Text> { names(tab).filter(name => name.ends_with("†")) }

const also_played = "†Also played in seasons that can’t be counted."

test "the dagger's note gives a gap in the measure only if a man on show played in it" {
  strike = "Nobody counted steals in the scorers’ strike of 1982–1983."

  // Lark began in 1980.
  tab = open_tab(link("steals-1984-2026-per_game-games_400"))
  expect daggered(tab) == ["Isaiah Lark†"]
  expect footnote(tab).ends_with("{also_played} {strike}")

  // Tibbs began in 1968, and Cardenas played in 1982.
  tab.visit(link("steals-1970-1981-per_game-games_400"))
  expect daggered(tab).has("Cleon Tibbs†") and daggered(tab).has("Dexter Cardenas†")
  expect footnote(tab)
    .ends_with("{also_played} The league didn’t count steals until 1970. {strike}")
}

test "the dagger's note can give just the gap in what the measure is divided by" {
  // Okafor began in 1970, when blocks were counted and minutes weren't.
  tab = open_tab(link("blocks-1974-2026-per_36-games_400"))
  expect daggered(tab) == ["Moses Okafor†"]
  expect footnote(tab).ends_with("{also_played} The league didn’t count minutes until 1974.")
}
