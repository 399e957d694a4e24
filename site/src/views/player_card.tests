// The fact check's card, which has one man's record.
import test_tabs { css, open_tab }
import ../helpers/links { link }
import ../helpers/reading { first_row, names, verdict }
import ../helpers/steps { look_up }

with test_tabs

test "surviving minutes are given as a floor, and never as a shortfall" {
  tab = open_tab(link("field_goals-1980-1989-per_game-minutes_1500"))
  look_up(tab, "Royal Haskins")
  expect verdict(tab).ends_with(
    "which comes to 9.73. He qualifies with at least 17,581 minutes, "
      + "though the record of his minutes for 1984 is lost."
  )

  tab.click("12,000 minutes")
  look_up(tab, "Joel Loftus")
  expect first_row(tab) == ["Joel Loftus", "", "", "", "Figures lost"]
  expect verdict(tab) == "He can’t be ranked, because nobody has his minutes for 1984."
}

test "a star from before the records is short of the minimum, and then outside the span" {
  tab = open_tab("/")
  look_up(tab, "Otis Pembrook")
  expect verdict(tab) == "He has 224 games in 1968–2026, and needs 400."
  expect tab.texts(css(".player-card li:not(.outside)"))[0] == "1968 3.83 295 blocks in 77 games"
  tab.click("1990s")
  expect verdict(tab) == "He didn’t play in 1990–1999."
}

test "the bars on a player's card are to scale" {
  // Okafor had 2.9118 a game in 1970, and 4.7632 in 1979.
  bars = open_tab("/").bounding_boxes(css(".player-card .length"))
  expect (bars[0].width / bars[9].width - 0.6113).abs() < 0.001
}

test "a season with no attempts has nothing to divide by, and so no figure or bar" {
  tab = open_tab(link("threes-1987-2026-percentage-attempts_100"))
  look_up(tab, "Emeka Diallo")
  seasons = tab.texts(css(".player-card li"))
  expect seasons.has("1990 Nothing to divide by")
  expect seasons.has("1991 50.0% 1 three-pointer in 2 three-point attempts")
  drawn = tab.texts(css(".player-card li:has(.length)"))
  expect drawn.any(row => row.starts_with("1991")) and not drawn.any(row => row.starts_with("1990"))
}

test "the card follows the leader until she looks a man up, and then stays with him" {
  tab = open_tab("/")
  tab.click("1990s")
  expect tab.has_text(css(".player-card h3"), "Emeka Diallo")
  expect verdict(tab) == "He has 1,839 blocks in 632 games for 1990–1999, which comes to 2.91."
  look_up(tab, "Anders Holm")
  tab.click("2000s")
  expect names(tab)[0] == "Emeka Diallo" and tab.has_text(css(".player-card h3"), "Anders Holm")
  expect verdict(tab) == "He didn’t play in 2000–2009."
}
