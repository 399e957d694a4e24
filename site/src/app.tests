// The page as a whole. The figures in these tests, and those in views/, were worked out from the
// archive's raw lines, outside this program.
import test_tabs { css, open_tab }
import ./helpers/links { link }
import ./helpers/reading { figures, footnote, headline, names, offer, subhead }
import ./helpers/steps { copy_as_text }

with test_tabs

test "the page opens on the best shot blockers" {
  tab = open_tab("/")
  expect headline(tab) == "Game for game, Moses Okafor is the top shot blocker on record*"
  expect subhead(tab) == "Blocks per game, 1968–2026"
  expect names(tab) == [
    "Moses Okafor", "Emeka Diallo", "Tomas Zukauskas", "Anders Holm", "Lamar Sloat",
    "Elgin Halloran", "Leon Medina†", "Darnell Truitt", "Gordon Wadlow", "Dexter Abbott",
  ]
  expect figures(tab).join(" ") == "3.92 2.81 2.30 2.00 1.96 1.84 1.79 1.73 1.69 1.63"
  expect tab.texts(css(".chart-place")).join(" ") == "1 2 3 4 5 6 7 8 9 10"

  // Medina began in 1961, but only the seasons that count are shown.
  expect tab.texts(css(".chart-career"))[6] == "Sentinels, 1968–1975"
  expect footnote(tab)
    == "Minimum 400 games in 1968–2026. Top 10 of 245 who qualify and can be ranked. "
      + "Total blocks divided by total games, ranked before rounding. "
      + "*Not ranked, because some of their figures are lost: "
      + "Hank Sobczak, Ray Marsh, Earl Rourke, Quentin Winslow, Dexter Cardenas. "
      + "†Also played in seasons that can’t be counted. The league didn’t count blocks until 1968."
}

test "README.md's example goes from the opening chart, by way of an offer, to an export" {
  tab = open_tab("/")
  tab.click("Per 36 minutes, blocked by seasons")
  expect offer(tab)
    == "“Per 36 minutes” is blocked by your seasons (1968–2026). "
      + "The league didn’t count minutes until 1974."
  tab.click("Change seasons to 1974–2026")
  tab.click("Top 5")
  expect copy_as_text(tab) == """
    Minute for minute, Anders Holm is the top shot blocker on record*
    Blocks per 36 minutes, 1974–2026

    1. Anders Holm, 4.17
    2. Moses Okafor†, 3.82
    3. Emeka Diallo, 3.21
    4. Tomas Zukauskas, 3.08
    5. Nate Holloway, 2.36

    Minimum 400 games in 1974–2026. Top 5 of 212 who qualify and can be ranked. Total blocks divided by total minutes, times 36, ranked before rounding.
    *Not ranked, because some of their figures are lost: Royal Haskins, Lamar Sloat, Keith Corliss, Abe Gentry, Joel Loftus.
    †Also played in seasons that can’t be counted. The league didn’t count minutes until 1974.
    """
}

test "the page fits a phone, and an offer comes into sight" {
  tab = open_tab("/")
  tab.resize(360, 700)
  tab.click("Shooting %, blocked by measure, minimum")
  expect not tab.overflows_horizontally(css("html"))
  card = tab.bounding_box(css(".offer"))
  expect card.y >= 0.0 and card.y + card.height <= tab.bounding_box(css(".ticker")).y
}

test "on a phone, a long headline doesn't cover an offer's buttons" {
  tab = open_tab(link("assists-1951-1974-per_game-games_800", records: :surviving))
  tab.resize(each(320, 360), 700)
  tab.press_in("2010s, blocked by minimum", "enter")
  card = tab.bounding_box(css(".offer"))
  expect card.y >= 0.0 and card.y + card.height <= tab.bounding_box(css(".ticker")).y
}

test "no run of clicks, typing and reloads breaks the page" {
  set_time_limit(120s)
  open_tab("/").run_random_steps(150)
}
