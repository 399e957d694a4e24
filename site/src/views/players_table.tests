// The fact check's table, and the card beside it where the two have to agree.
import test_tabs { css, open_tab }
import ../helpers/links { link }
import ../helpers/reading { first_row, table_note }
import ../helpers/steps { look_up }

with test_tabs

test "the table and the card show the leader's working" {
  tab = open_tab("/")
  expect first_row(tab) == ["Moses Okafor", "No. 1", "4,393", "1,121", "3.92"]
  expect tab.texts(css(".verdict"))
    == ["He has 4,393 blocks in 1,121 games for 1968–2026, which comes to 3.92."]
}

test "a lost figure shows as lost, and never as zero" {
  tab = open_tab("/")
  look_up(tab, "Hank Sobczak")
  expect first_row(tab) == ["Hank Sobczak", "", "", "", "Figures lost"]
  expect tab.texts(css(".verdict"))
    == ["He can’t be ranked, because nobody has his blocks for 1972."]
  expect tab.texts(css(".player-card li:has(.unknown)"))
    == ["1966 No record of blocks", "1967 No record of blocks", "1972 No record of blocks"]
  tab.type("From", "1973")
  expect tab.texts(css(".verdict"))
    == ["He has 1,322 blocks in 439 games for 1973–2026, which comes to 3.01."]
}

test "the table marks a figure that leaves out a season, and explains the mark" {
  note = "‡Leaves out seasons with no record. Press his name to see which."
  tab = open_tab("/")
  expect not tab.has_text(css(".fact-check"), "‡")
  tab.click("What survives")
  expect table_note(tab) == note

  // Rourke is too far down to be on the chart. The note stays when no marked man is in sight.
  for (name, figure) in [
    ("Hank Sobczak", "3.11‡"), ("Earl Rourke", "1.01‡"), ("Moses Okafor", "3.92"),
  ] {
    look_up(tab, name)
    expect first_row(tab)[4] == figure and table_note(tab) == note
  }

  tab.click("1990s")
  expect not tab.has_text(css(".fact-check"), "‡")
}

test "the table's headings follow the rate" {
  tab = open_tab(link("blocks-1974-2026-per_36-games_400"))
  expect tab.texts(css("th")) == ["Player", "Place", "Blocks", "Minutes", "Per 36 minutes"]
  expect first_row(tab) == ["Anders Holm", "No. 1", "1,387", "11,968", "4.17"]
}
