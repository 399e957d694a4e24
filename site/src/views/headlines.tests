// Headlines on charts of the whole league, where a man who isn't ranked may have been the best.
// words/headline.tests tries them on small leagues.
import test_tabs { open_tab }
import ../helpers/links { link }
import ../helpers/reading { headline }

with test_tabs

test "a headline gives the minimum if the biggest total missed it" {
  // Truitt had 1,049 blocks in the 1980s, and Moses Okafor had 1,374 in under 400 games.
  tab = open_tab("/")
  tab.click("1980s")
  tab.click("Total")
  expect headline(tab)
    == "Among those with 400 games, Darnell Truitt was the top shot blocker of the 1980s"
  tab.click("200 games")
  expect headline(tab) == "Moses Okafor was the top shot blocker of the 1980s"
}

test "a total's headline sets aside an unranked man who has as many as the leader" {
  // Solly Brandt has 5,223 without 1958, to Pembrook's 4,093.
  tab = open_tab(link("rebounds-1956-1961-total-anyone"))
  expect headline(tab)
    == "Among those who can be ranked, Otis Pembrook was the top rebounder from 1956 to 1961*"

  // Royal Haskins has 1,889 to Thibodeaux's 1,707, but his minutes are lost.
  tab.visit(link("points-1984-1984-total-minutes_1500"))
  expect headline(tab)
    == "Among those who can be ranked, Augie Thibodeaux was the top scorer of 1984*"
}

test "a total's headline can set aside both a man below the minimum and an unranked one" {
  // Medina has 980. Okafor has 1,383 in 361 games, and Sobczak has 1,466 without 1972.
  tab = open_tab(link("blocks-1968-1974-total-games_400"))
  expect headline(tab)
    == "Among those with 400 games who can be ranked, "
      + "Leon Medina was the top shot blocker from 1968 to 1974*"
  tab.click("1980s")
  expect headline(tab)
    == "Among those with 400 games, Darnell Truitt was the top shot blocker of the 1980s"
}

test "a rate's headline sets aside an unranked man whose other seasons are as good" {
  tab = open_tab(link("rebounds-1956-1962-per_game-games_400"))
  expect headline(tab)
    == "Game for game, among those who can be ranked, "
      + "Gordon Thorne was the top rebounder from 1956 to 1962*"
  tab.visit(link("assists-1951-1974-per_game-games_800", records: :surviving))
  expect headline(tab)
    == "Game for game, among those who can be ranked, "
      + "Arlo Halloran was the top playmaker from 1951 to 1974*"

  // Haskins has 24.7 without 1984, to Vale's 24.6.
  tab.visit(link("points-1980-1989-per_36-games_200"))
  expect headline(tab)
    == "Minute for minute, among those who can be ranked, "
      + "Desmond Vale was the top scorer of the 1980s*"
}

test "a rate's headline says nothing of an unranked man who's behind, or of the minimum" {
  // Sobczak has 3.11 without 1972, to Okafor's 3.92.
  tab = open_tab("/")
  expect headline(tab) == "Game for game, Moses Okafor is the top shot blocker on record*"

  // Okafor had a better rate than Holm, in too few games.
  tab.click("1980s")
  expect headline(tab) == "Game for game, Anders Holm was the top shot blocker of the 1980s"
}
