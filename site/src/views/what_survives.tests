// These tests follow "What survives" through lost pages, the fire and the strike.
import test_tabs { BrowserTab, css, open_tab }
import ../helpers/links { link }
import ../helpers/reading { featuring, figures, footnote, headline, names, offer, subhead, verdict }
import ../helpers/steps { look_up }

with test_tabs

const no_record = "Seasons with no record count toward neither the figure nor the minimum."
const unranked = "*Not ranked, because some of their figures are lost:"
const also_played = "†Also played in seasons that can’t be counted."
const leaves_out = "‡Leaves out seasons with no record:"
const fire = "The assists for 1961–1963 were lost in a fire at the league office."
const strike = "Nobody counted steals in the scorers’ strike of 1982–1983."
const as_zero = "A total that skips a season would count it as zero."

fn rows(tab: BrowserTab) -> List<Text> {
  (men, printed) = (names(tab), figures(tab))
  List.filled_by(men.size, i => "{men[i]} {printed[i]}")
}

fn verdict_on(tab: BrowserTab, name: Str) -> Text {
  look_up(tab, name)
  verdict(tab)
}

test "“What survives” ranks a man with a lost page on his other seasons" {
  tab = open_tab("/")
  tab.click("What survives")
  expect rows(tab)[..2] == ["Moses Okafor 3.92", "Hank Sobczak†‡ 3.11"]
  expect rows(tab)[9] == "Gordon Wadlow 1.69" and headline(tab).ends_with("*")
  expect footnote(tab)
    == "Minimum 400 games in 1968–2026. Top 10 of 249 who qualify and can be ranked. "
      + "Total blocks divided by total games, ranked before rounding. {no_record} "
      + "{unranked} Quentin Winslow. "
      + "{also_played} The league didn’t count blocks until 1968. "
      + "{leaves_out} Hank Sobczak (1972)."
}

test "the fact check tells a man whom a dropped season leaves short from one who's below anyway" {
  tab = open_tab(link("blocks-1968-2026-per_game-games_400", records: :surviving))
  expect verdict_on(tab, "Hank Sobczak")
    == "He has 2,298 blocks in 740 games for 1968–2026, which comes to 3.11. "
      + "His 1972 season is left out, because nobody has his blocks for 1972."
  expect verdict_on(tab, "Quentin Winslow")
    == "He can’t be ranked, because nobody has his blocks for 1972. "
      + "He has 386 games without 1972, and needs 400."
  expect tab.texts(css("tbody td"))[4] == "Figures lost"
  expect verdict_on(tab, "Percy Fenn") == "He has 297 games in 1968–2026, and needs 400."
  expect tab.texts(css("tbody td"))[4] == "Below the minimum"
  tab.click("Feature him")
  expect featuring(tab)
    == "Featuring Percy Fenn, who isn’t ranked. He has 297 games in 1968–2026, and needs 400."
}

test "a dropped season of a man who isn't on show gets the footnote's sentence, but no ‡" {
  // Dexter Cardenas is ranked, and isn't on show.
  tab = open_tab(link("blocks-1968-2026-per_game-games_400", records: :surviving))
  tab.click("800 games")
  expect footnote(tab).contains("Top 10 of 95 who qualify and can be ranked.")
  expect footnote(tab).contains("{no_record} {unranked} Hank Sobczak, Earl Rourke.")
  expect not tab.has_text(css(".chart"), "‡")
}

test "the leader can have a dropped season" {
  tab = open_tab(link("rebounds-1956-2026-per_game-games_400", records: :surviving))
  expect rows(tab)[..2] == ["Solly Brandt†‡ 15.9", "Otis Pembrook 15.3"]
  expect headline(tab) == "Game for game, Solly Brandt is the top rebounder on record*"
  expect footnote(tab).contains("Top 10 of 297 ")
    and footnote(tab).contains("{unranked} Irving Varga.")
  expect verdict_on(tab, "Solly Brandt").starts_with("He has 7,974 rebounds in 503 games ")
}

test "a span can cross the fire, but not on complete records or in a total" {
  tab = open_tab(link("points-1951-2026-per_game-games_400"))
  tab.click("Assists, blocked by seasons, records")
  expect offer(tab)
    == "“Assists” is blocked by your seasons (1951–2026) and records (Complete only). {fire}"
  tab.click("Change records to What survives")
  expect headline(tab) == "Game for game, Cleon Tibbs is the top playmaker on record*"
  expect rows(tab)[2] == "Frankie Marchetti‡ 9.7" and not tab.has_text(css(".chart"), "†")
  note = footnote(tab)
  expect note.contains("Top 10 of 304 ")
  expect note.cut_text("{no_record} {fire} {unranked}").1 is some(rest)
    and rest.cut('.').0.split(',').list().size == 11

  tab.click("Complete only, blocked by measure, seasons")
  expect tab.is_visible("Change seasons to 1964–2026")
  tab.click("Total, blocked by records")
  expect offer(tab)
    == "“Total” is blocked by your records (What survives). {as_zero} "
      + "If you only changed records to Complete only, "
      + "it would be blocked by your seasons (1951–2026). {fire}"
  tab.click("Change seasons to 1964–2026 and records to Complete only")
  expect subhead(tab) == "Total assists, 1964–2026"
}

test "a total blocks what survives, so its offers keep to complete records" {
  tab = open_tab(link("points-1951-2026-total-anyone"))
  tab.click("What survives, blocked by rate")
  expect offer(tab).starts_with("“What survives” is blocked by your rate (Total). {as_zero}")
  expect tab.is_visible("Change rate to Per game and minimum to 50 games")
  tab.click("Assists, blocked by seasons, records")
  expect tab.is_visible("Change seasons to 1964–2026")
}

test "a span can cross the strike, but can't begin or end in a gap" {
  late_start = "The league didn’t count steals until 1970."
  tab = open_tab(link("blocks-1968-2026-per_game-games_400", records: :surviving))
  tab.click("Steals, blocked by seasons")
  expect offer(tab) == "“Steals” is blocked by your seasons (1968–2026). {late_start}"
  tab.click("Change seasons to 1970–2026")
  expect rows(tab)[..3] == ["Jalen Whitaker 2.54", "Isaiah Lark‡ 2.45", "Cleon Tibbs† 2.33"]
  expect footnote(tab).contains("Top 10 of 228 ") and footnote(tab).contains("{no_record} {strike}")
  expect footnote(tab).ends_with(
    "{also_played} {late_start} "
      + "{leaves_out} Isaiah Lark (1982–1983), Dexter Cardenas (1982), Cedric Stroud (1982)."
  )

  tab.type("To", "1982")
  expect offer(tab).starts_with("“1970–1982” is blocked by your measure (Steals). {strike}")
  tab.click("Leave it")
  tab.type("From", "1983")
  expect offer(tab).starts_with("“1983–2026” is blocked by your measure (Steals). {strike}")
}

test "a man can drop some seasons for the measure and another for what it's divided by" {
  tab = open_tab(link("steals-1974-2026-per_36-minutes_12000", records: :surviving))
  expect rows(tab)[0] == "Isaiah Lark‡ 2.58" and footnote(tab).contains("Top 10 of 146 ")
  expect verdict_on(tab, "Royal Haskins")
    == "He has 650 steals in 22,387 minutes for 1974–2026, which comes to 1.05. "
      + "His 1982–1984 seasons are left out, "
      + "because nobody has his steals for 1982, steals for 1983 and minutes for 1984."
}

test "lost minutes drop a season only from a chart per 36 minutes" {
  tab = open_tab(link("field_goals-1980-1989-per_game-minutes_1500"))
  complete = tab.texts(css(".chart text, .verdict"))
  tab.click("What survives")
  expect tab.texts(css(".chart text, .verdict")) == complete
    and rows(tab)[0] == "Royal Haskins 9.73"
  tab.click("Per 36 minutes")
  expect rows(tab)[..2] == ["Royal Haskins‡ 9.96", "Desmond Vale 9.68"]
  expect footnote(tab).contains("Top 10 of 98 who qualify.")
    and not tab.has_text(css(".chart"), "*")
}

test "the records are named if the men with lost figures would make up a field of five" {
  tab = open_tab(link("points-1974-1990-per_36-minutes_12000"))
  expect tab.is_visible("25,000 minutes, blocked by seasons, rate, records")
  tab.click("What survives")
  tab.click("25,000 minutes")
  expect tab.is_visible("Complete only, blocked by seasons, rate, minimum")
}
