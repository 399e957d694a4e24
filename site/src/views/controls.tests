import test_tabs { css, open_tab }
import ../helpers/links { link }
import ../helpers/reading { figures, footnote, headline, names, offer, pressed, subhead }

with test_tabs

test "a free option rewrites the chart at once" {
  tab = open_tab("/")
  tab.click("Total")
  expect headline(tab) == "Moses Okafor is the top shot blocker on record*"
  expect figures(tab)[..5] == ["4,393", "3,508", "2,224", "1,890", "1,657"]
  expect not footnote(tab).contains("divided")

  // Choosing a total has freed this.
  tab.click("No minimum")
  expect footnote(tab).starts_with("All players in 1968–2026, with no minimum.")
}

test "a headline gives the minimum if the biggest total missed it" {
  // Truitt had 1,049 blocks in the 1980s, and Moses Okafor had 1,374 in under 400 games.
  tab = open_tab("/")
  tab.click("1980s")
  tab.click("Total")
  expect headline(tab)
    == "Among those with 400 games, Darnell Truitt was the top shot blocker of the 1980s"
  tab.click("200 games")
  expect headline(tab) == "Moses Okafor was the top shot blocker of the 1980s"
}

test "a blocked option names its blocker, and changes nothing until she agrees" {
  tab = open_tab("/")
  tab.click("Per 36 minutes, blocked by seasons")
  expect offer(tab)
    == "“Per 36 minutes” is blocked by your seasons (1968–2026). "
      + "The league didn’t count minutes until 1974."
  expect tab.is_focused(css(".offer"))
  expect subhead(tab) == "Blocks per game, 1968–2026"
  expect pressed(tab) == ["Blocks", "Per game", "400 games", "Complete only"]

  tab.click("Change seasons to 1974–2026")
  expect offer(tab) == ""
  expect pressed(tab) == ["Blocks", "Per 36 minutes", "400 games", "Complete only"]
  expect headline(tab) == "Minute for minute, Anders Holm is the top shot blocker on record*"
  expect names(tab)[..3] == ["Anders Holm", "Moses Okafor†", "Emeka Diallo"]
  expect figures(tab)[..3] == ["4.17", "3.82", "3.21"]
  expect footnote(tab)
    == "Minimum 400 games in 1974–2026. Top 10 of 212 who qualify and can be ranked. "
      + "Total blocks divided by total minutes, times 36, ranked before rounding. "
      + "*Not ranked, because some of their figures are lost: "
      + "Royal Haskins, Lamar Sloat, Keith Corliss, Abe Gentry, Joel Loftus. "
      + "†Also played in seasons that can’t be counted. The league didn’t count minutes until 1974."
}

test "an offer of two changes spells out both" {
  tab = open_tab("/")
  tab.click("Shooting %, blocked by measure, minimum")
  expect offer(tab)
    .starts_with("“Shooting %” is blocked by your measure (Blocks) and minimum (400 games).")
  tab.click("Change measure to Field goals and minimum to 2,000 attempts")
  expect tab.is_visible("Points, blocked by rate, minimum")
  tab.click("Three-pointers, blocked by seasons")
  expect offer(tab).ends_with("(1968–2026). There was no three-point line until 1987.")
  tab.click("Change seasons to 1987–2026")
  expect subhead(tab) == "Percentage of three-pointers made, 1987–2026"
  expect figures(tab)[..3] == ["44.0%", "43.7%", "43.5%"]
  expect footnote(tab).starts_with("Minimum 2,000 three-point attempts in 1987–2026. Top 10 of 28 ")
}

test "an offer goes if she declines it, presses Escape or moves on" {
  tab = open_tab("/")
  tab.click("Turnovers, blocked by seasons")
  tab.click("Leave it")
  expect offer(tab) == ""
  tab.click("Turnovers, blocked by seasons")
  tab.press("escape")
  expect offer(tab) == "" and subhead(tab) == "Blocks per game, 1968–2026"
  tab.click("Turnovers, blocked by seasons")
  tab.click("No minimum, blocked by rate")
  expect tab.texts(css(".offer button")) == ["Change rate to Total", "Leave it"]
  tab.click("Points")
  expect offer(tab) == "" and subhead(tab) == "Points per game, 1968–2026"
}

test "a minimum that no seasons could supply is blocked by the measure, and not by the seasons" {
  tab = open_tab(link("threes-1987-2026-percentage-attempts_2000"))
  tab.click("5,000 attempts, blocked by measure")
  expect offer(tab)
    == "“5,000 attempts” is blocked by your measure (Three-pointers). "
      + "A chart needs 5 players, and fewer than that have 5,000 three-point attempts on record."
  tab.click("Change measure to Field goals")
  expect tab.is_visible("Three-pointers, blocked by minimum")
}

test "a card goes on to name the minimum that its offer would cut" {
  tab = open_tab(link("field_goals-1951-2026-percentage-attempts_5000"))
  tab.click("Three-pointers, blocked by seasons")
  expect tab.texts(css(".asked-for small")) == ["by seasons"]
  expect offer(tab)
    == "“Three-pointers” is blocked by your seasons (1951–2026). "
      + "There was no three-point line until 1987. "
      + "If you only changed seasons to 1987–2026, "
      + "it would be blocked by your minimum (5,000 attempts). "
      + "A chart needs 5 players, and fewer than that have 5,000 three-point attempts on record."
  expect tab.is_visible("Change seasons to 1987–2026 and minimum to 2,000 attempts")
}

test "a card goes on to name the seasons that its offer would widen" {
  tab = open_tab(link("field_goals-2026-2026-percentage-attempts_100"))
  tab.click("6,000 minutes, blocked by rate")
  expect offer(tab)
    == "“6,000 minutes” is blocked by your rate (Shooting %). "
      + "A percentage needs a minimum of attempts, or one lucky shot could top the chart. "
      + "If you only changed rate to Per 36 minutes, it would be blocked by your seasons (2026). "
      + "Nobody would qualify with 6,000 minutes in 2026, and a chart needs 5."
  expect tab.is_visible("Change seasons to 2024–2026 and rate to Per 36 minutes")
}

test "the measure buttons are equal in width" {
  tab = open_tab("/")
  for width in [1440, 1000, 360] {
    tab.resize(width, 900)
    buttons = tab.bounding_boxes(css(".measures .option"))
    expect buttons.size == 9
      and buttons.all(button => (button.width - buttons[0].width).abs() < 0.1)
  }
}
