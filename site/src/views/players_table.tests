// The fact check's table, and the card beside it where the two have to agree.
import test_tabs { css, open_tab }
import ../helpers/links { link }
import ../helpers/reading { chart_text, first_row, table_note, verdict }
import ../helpers/steps { look_up }

with test_tabs

test "the table and the card show the leader's working" {
  tab = open_tab("/")
  expect first_row(tab) == ["Moses Okafor", "No. 1", "4,393", "1,121", "3.92"]
  expect verdict(tab) == "He has 4,393 blocks in 1,121 games for 1968–2026, which comes to 3.92."
}

test "a lost figure shows as lost, and never as zero" {
  tab = open_tab("/")
  look_up(tab, "Hank Sobczak")
  expect first_row(tab) == ["Hank Sobczak", "", "", "", "Figures lost"]
  expect verdict(tab) == "He can’t be ranked, because nobody has his blocks for 1972."
  expect tab.texts(css(".player-card li:has(.unknown)"))
    == ["1966 No record of blocks", "1967 No record of blocks", "1972 No record of blocks"]
  tab.type("From", "1973")
  expect verdict(tab) == "He has 1,322 blocks in 439 games for 1973–2026, which comes to 3.01."
}

test "the table marks a figure that leaves out a season, and explains the mark" {
  note = "‡Leaves out seasons with no record. Press his name to see which."
  tab = open_tab("/")
  expect not tab.has_text(css(".fact-check"), "‡")
  tab.click("What survives")
  expect table_note(tab) == note

  // Rourke is too far down to be on the chart. The note stays when no marked man is in sight.
  for (name, figure) in [
    ("Hank Sobczak", "3.11‡"), ("Earl Rourke", "1.01‡"), ("Moses Okafor", "3.92"),
  ] {
    look_up(tab, name)
    expect first_row(tab)[4] == figure and table_note(tab) == note
  }

  tab.click("1990s")
  expect not tab.has_text(css(".fact-check"), "‡")
}

test "the table's headings follow the rate" {
  tab = open_tab(link("blocks-1974-2026-per_36-games_400"))
  expect tab.texts(css("th")) == ["Player", "Place", "Blocks", "Minutes", "Per 36 minutes"]
  expect first_row(tab) == ["Anders Holm", "No. 1", "1,387", "11,968", "4.17"]
}

test "a table of totals has no columns of working, and one of percentages has attempts" {
  tab = open_tab(link("blocks-1968-2026-total-games_400"))
  expect tab.texts(css("th")) == ["Player", "Place", "Total"]
  expect first_row(tab) == ["Moses Okafor", "No. 1", "4,393"]
  tab.visit(link("free_throws-1951-2026-percentage-attempts_2000"))
  expect tab.texts(css("th")) == ["Player", "Place", "Free throws", "Attempts", "Shooting %"]
  expect first_row(tab) == ["Nico Bertrand", "No. 1", "2,691", "2,981", "90.3%"]
}

test "sorting the table changes neither the chart nor the card, and is no step of Undo" {
  tab = open_tab("/")
  chart = chart_text(tab)
  fewest_then_most: List<List<Text>> = [
    ["Alvin Sutter", "No. 236", "37", "404", "0.09"],
    ["Amos Kingsley", "No. 66", "1,052", "1,330", "0.79"],
  ]
  for row in fewest_then_most {
    tab.click(css("th button", text: "Games"))
    expect first_row(tab) == row
    expect chart_text(tab) == chart and tab.is_disabled("Undo")
    expect tab.has_text(css(".player-card h3"), "Moses Okafor")
  }
}
