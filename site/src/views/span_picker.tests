import test_tabs { css, open_tab }
import ../helpers/links { link }
import ../helpers/reading { figures, headline, offer, pressed, subhead }

with test_tabs

test "the strip shows each record's seasons, and lights those that the chart counts" {
  tab = open_tab("/")
  expect tab.count(css(".track-scoring .cell")) == 76
  expect tab.count(css(".track-assists .cell")) == 73
  expect tab.count(css(".track-steals .cell")) == 55
  expect tab.texts(css(".track-threes .gap")) == ["no line until 1987"]
  expect tab.texts(css(".needed .track-name")) == ["Games, scoring", "Blocks"]
  expect tab.attribute(css(".track-blocks .torn"), "data-tip")
    == "One club, the Foundrymen, lost its blocks for 1972."
  tab.click("1990s")
  tab.click("Per 36 minutes")
  tab.click("6,000 minutes")
  expect tab.texts(css(".needed .track-name")) == ["Blocks", "Minutes"]
  expect tab.count(css(".counted")) == 20
}

test "the strip's frame lines up with the seasons that count" {
  tab = open_tab("/")
  tab.click("1990s")
  cells = tab.bounding_boxes(css(".track-blocks .counted"))
  frame = tab.bounding_box(css(".frames .chosen"))
  expect (frame.x - cells[0].x).abs() < 1.0
  expect (frame.x + frame.width - cells[9].x - cells[9].width).abs() < 1.0
}

test "all time is blocked by blocks, and can be had with points" {
  tab = open_tab("/")
  tab.click("All time, blocked by measure")
  expect offer(tab)
    == "“1951–2026” is blocked by your measure (Blocks). The league didn’t count blocks until 1968."
  tab.click("Change measure to Points")
  expect headline(tab) == "Game for game, Dutch Vandermeer is the top scorer of all time"
  expect figures(tab)[..3] == ["28.8", "27.0", "25.8"]
}

test "a span and a minimum block each other when too few would qualify" {
  tab = open_tab("/")
  tab.click("Last season, blocked by minimum")
  expect offer(tab).ends_with("Nobody would qualify with 400 games in 2026, and a chart needs 5.")
  tab.click("Change minimum to 50 games")
  expect pressed(tab) == ["Blocks", "Last season", "Per game", "50 games", "Complete only"]
  tab.click("200 games, blocked by seasons")
  tab.click("Change seasons to 2024–2026")
  expect tab.value("From") == "2024" and tab.value("First season") == "2024"
}

test "sliding past the records leaves the chart alone, and declining puts the thumb back" {
  tab = open_tab("/")
  tab.type("First season", "1990")
  expect subhead(tab) == "Blocks per game, 1990–2026"
  tab.type("First season", "1960")
  expect subhead(tab) == "Blocks per game, 1990–2026"
  tab.click("Leave it")
  expect tab.value("First season") == "1990" and tab.value("From") == "1990"
  tab.type("First season", "1960")
  tab.click("Use 1968–2026 instead")
  expect subhead(tab) == "Blocks per game, 1968–2026"
}

test "she can cross a gap by moving one end and then the other" {
  tab = open_tab("/")
  tab.click("Steals, blocked by seasons, records")
  tab.click("Change seasons to 1984–2026")
  tab.type("From", "1970")
  expect offer(tab).ends_with("Nobody counted steals in the scorers’ strike of 1982–1983.")
  tab.type("To", "1981")
  expect offer(tab) == "" and subhead(tab) == "Steals per game, 1970–1981"
}

test "a blocked span is outlined where it would fall" {
  tab = open_tab("/")
  tab.click("1960s, blocked by measure")
  cells = tab.bounding_boxes(css(".track-scoring .cell"))
  frame = tab.bounding_box(css(".frames .refused"))
  expect (frame.x - cells[9].x).abs() < 1.0 and (frame.x + frame.width - cells[19].x).abs() < 1.0
}

test "a field that's too small is counted" {
  tab = open_tab("/")
  tab.click("800 games")
  tab.type("From", "2016")
  expect offer(tab).contains("Only 3 players would qualify with 800 games in 2016–2026")
  tab.click("Use 2015–2026 instead")
  expect figures(tab).size == 6
}

test "a season with too few shooters names the measure, since no minimum would free it" {
  tab = open_tab(link("threes-1987-2026-percentage-attempts_100"))
  minimum = each("100 attempts", "500 attempts")
  tab.click(minimum)
  tab.type("To", "1987")
  expect offer(tab)
    .starts_with("“1987” is blocked by your measure (Three-pointers) and minimum ({minimum}).")
  expect tab.is_visible("Change measure to Field goals")
}

test "the rate is named when the minutes that it needs are what leaves too few" {
  // Five men played 800 games in 1983–1994, and one of them was a Comet in 1984.
  tab = open_tab(link("blocks-1983-2026-per_36-games_800"))
  tab.type("To", "1994")
  expect tab.is_visible("Change rate to Per game")
  expect offer(tab)
    .starts_with("“1983–1994” is blocked by your rate (Per 36 minutes) and minimum (800 games).")
}
