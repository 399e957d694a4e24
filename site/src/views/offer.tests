// What a blocked option names, and the offer that it opens.
import test_tabs { css, open_tab }
import ../helpers/links { link }
import ../helpers/reading { figures, footnote, headline, names, offer, pressed, subhead }

with test_tabs

test "a blocked option names its blocker, and changes nothing until she agrees" {
  tab = open_tab("/")
  tab.click("Per 36 minutes, blocked by seasons")
  expect offer(tab)
    == "“Per 36 minutes” is blocked by your seasons (1968–2026). "
      + "The league didn’t count minutes until 1974."
  expect tab.is_focused(css(".offer"))
  expect subhead(tab) == "Blocks per game, 1968–2026"
  expect pressed(tab) == ["Blocks", "Per game", "400 games", "Complete only"]

  tab.click("Change seasons to 1974–2026")
  expect offer(tab) == ""
  expect pressed(tab) == ["Blocks", "Per 36 minutes", "400 games", "Complete only"]
  expect headline(tab) == "Minute for minute, Anders Holm is the top shot blocker on record*"
  expect names(tab)[..3] == ["Anders Holm", "Moses Okafor†", "Emeka Diallo"]
  expect figures(tab)[..3] == ["4.17", "3.82", "3.21"]
  expect footnote(tab)
    == "Minimum 400 games in 1974–2026. Top 10 of 212 who qualify and can be ranked. "
      + "Total blocks divided by total minutes, times 36, ranked before rounding. "
      + "*Not ranked, because some of their figures are lost: "
      + "Royal Haskins, Lamar Sloat, Keith Corliss, Abe Gentry, Joel Loftus. "
      + "†Also played in seasons that can’t be counted. The league didn’t count minutes until 1974."
}

test "an offer of two changes spells out both" {
  tab = open_tab("/")
  tab.click("Shooting %, blocked by measure, minimum")
  expect offer(tab)
    .starts_with("“Shooting %” is blocked by your measure (Blocks) and minimum (400 games).")
  tab.click("Change measure to Field goals and minimum to 2,000 attempts")
  expect tab.is_visible("Points, blocked by rate, minimum")
  tab.click("Three-pointers, blocked by seasons")
  expect offer(tab).ends_with("(1968–2026). There was no three-point line until 1987.")
  tab.click("Change seasons to 1987–2026")
  expect subhead(tab) == "Percentage of three-pointers made, 1987–2026"
  expect figures(tab)[..3] == ["44.0%", "43.7%", "43.5%"]
  expect footnote(tab).starts_with("Minimum 2,000 three-point attempts in 1987–2026. Top 10 of 28 ")
}

test "an offer goes if she declines it, presses Escape or moves on" {
  tab = open_tab("/")
  tab.click("Turnovers, blocked by seasons")
  tab.click("Leave it")
  expect offer(tab) == ""
  tab.click("Turnovers, blocked by seasons")
  tab.press("escape")
  expect offer(tab) == "" and subhead(tab) == "Blocks per game, 1968–2026"
  tab.click("Turnovers, blocked by seasons")
  tab.click("No minimum, blocked by rate")
  expect tab.texts(css(".offer button")) == ["Change rate to Total", "Leave it"]
  tab.click("Points")
  expect offer(tab) == "" and subhead(tab) == "Points per game, 1968–2026"
}

test "all time is blocked by blocks, and can be had with points" {
  tab = open_tab("/")
  tab.click("All time, blocked by measure")
  expect offer(tab)
    == "“1951–2026” is blocked by your measure (Blocks). The league didn’t count blocks until 1968."
  tab.click("Change measure to Points")
  expect headline(tab) == "Game for game, Dutch Vandermeer is the top scorer of all time"
  expect figures(tab)[..3] == ["28.8", "27.0", "25.8"]
}

test "a span and a minimum block each other when too few would qualify" {
  tab = open_tab("/")
  tab.click("Last season, blocked by minimum")
  expect offer(tab).ends_with("Nobody would qualify with 400 games in 2026, and a chart needs 5.")
  tab.click("Change minimum to 50 games")
  expect pressed(tab) == ["Blocks", "Last season", "Per game", "50 games", "Complete only"]
  tab.click("200 games, blocked by seasons")
  tab.click("Change seasons to 2024–2026")
  expect tab.value("From") == "2024" and tab.value("First season") == "2024"
}

test "an offer says how many would qualify, when that's too few" {
  tab = open_tab("/")
  tab.click("800 games")
  tab.type("From", "2016")
  expect offer(tab).contains("Only 3 players would qualify with 800 games in 2016–2026")
  tab.click("Use 2015–2026 instead")
  expect figures(tab).size == 6
}

test "a season with too few shooters names the measure, since no minimum would free it" {
  tab = open_tab(link("threes-1987-2026-percentage-attempts_100"))
  minimum = each("100 attempts", "500 attempts")
  tab.click(minimum)
  tab.type("To", "1987")
  expect offer(tab)
    .starts_with("“1987” is blocked by your measure (Three-pointers) and minimum ({minimum}).")
  expect tab.is_visible("Change measure to Field goals")
}

test "the rate is named when the minutes that it needs are what leaves too few" {
  // Five men played 800 games in 1983–1994, and one of them was a Comet in 1984.
  tab = open_tab(link("blocks-1983-2026-per_36-games_800"))
  tab.type("To", "1994")
  expect tab.is_visible("Change rate to Per game")
  expect offer(tab)
    .starts_with("“1983–1994” is blocked by your rate (Per 36 minutes) and minimum (800 games).")
}

test "a minimum that no seasons could supply is blocked by the measure, and not by the seasons" {
  tab = open_tab(link("threes-1987-2026-percentage-attempts_2000"))
  tab.click("5,000 attempts, blocked by measure")
  expect offer(tab)
    == "“5,000 attempts” is blocked by your measure (Three-pointers). "
      + "A chart needs 5 players, and fewer than that have 5,000 three-point attempts on record."
  tab.click("Change measure to Field goals")
  expect tab.is_visible("Three-pointers, blocked by minimum")
}

test "an offer's card goes on to name the minimum that the offer would cut" {
  tab = open_tab(link("field_goals-1951-2026-percentage-attempts_5000"))
  tab.click("Three-pointers, blocked by seasons")
  expect tab.texts(css(".asked-for small")) == ["by seasons"]
  expect offer(tab)
    == "“Three-pointers” is blocked by your seasons (1951–2026). "
      + "There was no three-point line until 1987. "
      + "If you only changed seasons to 1987–2026, "
      + "it would be blocked by your minimum (5,000 attempts). "
      + "A chart needs 5 players, and fewer than that have 5,000 three-point attempts on record."
  expect tab.is_visible("Change seasons to 1987–2026 and minimum to 2,000 attempts")
}

test "an offer's card goes on to name the seasons that the offer would widen" {
  tab = open_tab(link("field_goals-2026-2026-percentage-attempts_100"))
  tab.click("6,000 minutes, blocked by rate")
  expect offer(tab)
    == "“6,000 minutes” is blocked by your rate (Shooting %). "
      + "A percentage needs a minimum of attempts, or one lucky shot could top the chart. "
      + "If you only changed rate to Per 36 minutes, it would be blocked by your seasons (2026). "
      + "Nobody would qualify with 6,000 minutes in 2026, and a chart needs 5."
  expect tab.is_visible("Change seasons to 2024–2026 and rate to Per 36 minutes")
}
