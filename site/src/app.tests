// The figures in the page tests were worked out from the archive's raw lines, outside this program.
import test_tabs { BrowserTab, css, open_tab }
import ./helpers/links { link }
import ./helpers/reading { figures, footnote, headline, names, offer, subhead }

with test_tabs

test "the page opens on the best shot blockers" {
  tab = open_tab("/")
  expect headline(tab) == "Game for game, Moses Okafor is the top shot blocker on record*"
  expect subhead(tab) == "Blocks per game, 1968–2026"
  expect names(tab) == [
    "Moses Okafor", "Emeka Diallo", "Tomas Zukauskas", "Anders Holm", "Lamar Sloat",
    "Elgin Halloran", "Leon Medina†", "Darnell Truitt", "Gordon Wadlow", "Dexter Abbott",
  ]
  expect figures(tab).join(" ") == "3.92 2.81 2.30 2.00 1.96 1.84 1.79 1.73 1.69 1.63"
  expect tab.texts(css(".chart-place")).join(" ") == "1 2 3 4 5 6 7 8 9 10"

  // Medina began in 1961, but only the seasons that count are shown.
  expect tab.texts(css(".chart-career"))[6] == "Sentinels, 1968–1975"
  expect footnote(tab)
    == "Minimum 400 games in 1968–2026. Top 10 of 245 who qualify and can be ranked. "
      + "Total blocks divided by total games, ranked before rounding. "
      + "*Not ranked, because some of their figures are lost: "
      + "Hank Sobczak, Ray Marsh, Earl Rourke, Quentin Winslow, Dexter Cardenas. "
      + "†Also played in seasons that can’t be counted. The league didn’t count blocks until 1968."
}

test "a count of those who qualify says so if it leaves out men with lost figures" {
  // Eleven played 800 games, and the eleventh is Dexter Cardenas.
  tab = open_tab(link("blocks-1970-1985-total-games_800"))
  expect footnote(tab).contains("All 10 who qualify and can be ranked are shown.")

  tab.visit(link("blocks-1968-1985-total-games_800"))
  tab.type("To", "1979")
  expect offer(tab).ends_with(
    "Only 3 players would qualify with 800 games in 1968–1979, "
      + "not counting 2 whose figures are lost, and a chart needs 5."
  )
}

fn daggered(tab: BrowserTab) -> List<Text> { names(tab).filter(name => name.ends_with("†")) }

const also_played = "†Also played in seasons that can’t be counted."

test "the dagger's note gives a gap in the measure only if a man on show played in it" {
  strike = "Nobody counted steals in the scorers’ strike of 1982–1983."

  // Lark began in 1980.
  tab = open_tab(link("steals-1984-2026-per_game-games_400"))
  expect daggered(tab) == ["Isaiah Lark†"]
  expect footnote(tab).ends_with("{also_played} {strike}")

  // Tibbs began in 1968, and Cardenas played in 1982.
  tab.visit(link("steals-1970-1981-per_game-games_400"))
  expect daggered(tab).has("Cleon Tibbs†") and daggered(tab).has("Dexter Cardenas†")
  expect footnote(tab)
    .ends_with("{also_played} The league didn’t count steals until 1970. {strike}")
}

test "the dagger's note can give just the gap in what the measure is divided by" {
  // Okafor began in 1970, when blocks were counted and minutes weren't.
  tab = open_tab(link("blocks-1974-2026-per_36-games_400"))
  expect daggered(tab) == ["Moses Okafor†"]
  expect footnote(tab).ends_with("{also_played} The league didn’t count minutes until 1974.")
}

test "the bars are drawn to scale" {
  tab = open_tab("/")
  expect tab.attribute(css(".bar[fill='#c8450c']"), "width") == "382"

  // Diallo's 2.8132 is 71.79% of Okafor's 3.9188.
  expect tab.count(css(".bar[width='274.2']")) == 1
}

test "the page fits a phone, and an offer comes into sight" {
  tab = open_tab("/")
  tab.resize(360, 700)
  tab.click("Shooting %, blocked by measure, minimum")
  expect not tab.overflows_horizontally(css("html"))
  offer = tab.bounding_box(css(".offer"))
  expect offer.y >= 0.0 and offer.y + offer.height <= tab.bounding_box(css(".ticker")).y
}

test "on a phone, a long headline doesn't cover an offer's buttons" {
  tab = open_tab(link("assists-1951-1974-per_game-games_800", records: :surviving))
  tab.resize(each(320, 360), 700)
  tab.press_in("2010s, blocked by minimum", "enter")
  offer = tab.bounding_box(css(".offer"))
  expect offer.y >= 0.0 and offer.y + offer.height <= tab.bounding_box(css(".ticker")).y
}

test "the longest words stay inside the narrow chart, and clear of its bars" {
  tab = open_tab(
    each(
      link("blocks-1974-2019-per_36-minutes_1500", style: "top_15-narrow-color"),
      link("threes-1987-2019-percentage-attempts_100", style: "top_15-narrow-color"),
      link("points-1951-2026-total-anyone", style: "top_15-narrow-color"),
      link("rebounds-1956-1962-per_game-games_400", style: "top_15-narrow-color"),
      link("blocks-1968-1974-total-games_400", style: "top_15-narrow-color"),
      link("steals-1974-1985-per_36-games_50", style: "top_15-narrow-color", records: :surviving),
      link(
        "steals-1970-2026-per_game-games_50",
        style: "top_15-narrow-color",
        records: :surviving,
        featured: "Jerome Bellweather",
      ),
    )
  )
  chart = tab.bounding_box(css(".chart"))
  for line in tab.bounding_boxes(css(".chart text")) {
    expect line.x + line.width <= chart.x + chart.width - 20.0
  }

  bars_left = tab.bounding_boxes(css(".bar"))[0].x
  for name in tab.bounding_boxes(css(".chart-player, .chart-career")) {
    expect name.x + name.width < bars_left
  }
}
