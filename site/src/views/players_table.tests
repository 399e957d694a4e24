import test_tabs { BrowserTab, css, open_tab }
import ../helpers/links { link }
import ../helpers/reading { table_note }
import ../helpers/steps { look_up }

with test_tabs

fn first_row(tab: BrowserTab) -> List<Text> { tab.texts(css("tbody td"))[..5] }

test "the table and the card show the leader's working" {
  tab = open_tab("/")
  expect first_row(tab) == ["Moses Okafor", "No. 1", "4,393", "1,121", "3.92"]
  expect tab.texts(css(".verdict"))
    == ["He has 4,393 blocks in 1,121 games for 1968–2026, which comes to 3.92."]
}

test "a lost figure shows as lost, and never as zero" {
  tab = open_tab("/")
  look_up(tab, "Hank Sobczak")
  expect first_row(tab) == ["Hank Sobczak", "", "", "", "Figures lost"]
  expect tab.texts(css(".verdict"))
    == ["He can’t be ranked, because nobody has his blocks for 1972."]
  expect tab.texts(css(".player-card li:has(.unknown)"))
    == ["1966 No record of blocks", "1967 No record of blocks", "1972 No record of blocks"]
  tab.type("From", "1973")
  expect tab.texts(css(".verdict"))
    == ["He has 1,322 blocks in 439 games for 1973–2026, which comes to 3.01."]
}

test "a figure that leaves out a season is marked, and the mark is explained" {
  note = "‡Leaves out seasons with no record. Press his name to see which."
  tab = open_tab("/")
  expect not tab.has_text(css(".fact-check"), "‡")
  tab.click("What survives")
  expect table_note(tab) == note

  // Rourke is too far down to be on the chart. The note stays when no marked man is in sight.
  for (name, figure) in [
    ("Hank Sobczak", "3.11‡"), ("Earl Rourke", "1.01‡"), ("Moses Okafor", "3.92"),
  ] {
    look_up(tab, name)
    expect first_row(tab)[4] == figure and table_note(tab) == note
  }

  tab.click("1990s")
  expect not tab.has_text(css(".fact-check"), "‡")
}

test "surviving minutes are given as a floor, and never as a shortfall" {
  tab = open_tab(link("field_goals-1980-1989-per_game-minutes_1500"))
  look_up(tab, "Royal Haskins")
  expect tab.texts(css(".verdict"))[0].ends_with(
    "which comes to 9.73. He qualifies with at least 17,581 minutes, "
      + "though the record of his minutes for 1984 is lost."
  )

  tab.click("12,000 minutes")
  look_up(tab, "Joel Loftus")
  expect first_row(tab) == ["Joel Loftus", "", "", "", "Figures lost"]
  expect tab.texts(css(".verdict"))
    == ["He can’t be ranked, because nobody has his minutes for 1984."]
}

test "a star from before the records is short of the minimum, and then outside the span" {
  tab = open_tab("/")
  look_up(tab, "Otis Pembrook")
  expect tab.texts(css(".verdict")) == ["He has 224 games in 1968–2026, and needs 400."]
  expect tab.texts(css(".player-card li:not(.outside)"))[0] == "1968 3.83 295 blocks in 77 games"
  tab.click("1990s")
  expect tab.texts(css(".verdict")) == ["He didn’t play in 1990–1999."]
}

test "the table's headings follow the rate" {
  tab = open_tab(link("blocks-1974-2026-per_36-games_400"))
  expect tab.texts(css("th")) == ["Player", "Place", "Blocks", "Minutes", "Per 36 minutes"]
  expect first_row(tab) == ["Anders Holm", "No. 1", "1,387", "11,968", "4.17"]
}

test "a card's bars are to scale" {
  // Okafor had 2.9118 a game in 1970, and 4.7632 in 1979.
  bars = open_tab("/").bounding_boxes(css(".player-card .length"))
  expect (bars[0].width / bars[9].width - 0.6113).abs() < 0.001
}
