import ../helpers/samples { blocker, fifty_games, lost_blocks, player, season, years }
import ../rules/choices { Choices }
import ./marks { marked_name }

test "a footnote owns up to a tie that the chart cuts through" {
  league = [blocker("Ash", 90), blocker("Birch", 80), blocker("Cedar", 80), blocker("Elm", 1)]
  expect footnote(Board(league, Choices { ..fifty_games, rate: :total, minimum: :anyone }, 2)) == [
    "All players in 1968–2026, with no minimum. Top 2 of 4 who qualify. "
      + "1 more player is tied with the last one shown.",
  ]
}

test "a footnote names those with lost figures, unless they missed the minimum anyway" {
  league = [blocker("Ash", 90), lost_blocks("Lost", 50), lost_blocks("Brief", 49)]
  expect footnote(Board(league, fifty_games, 5)) == [
    "Minimum 50 games in 1968–2026. All 1 who qualify and can be ranked are shown. "
      + "Total blocks divided by total games, ranked before rounding.",
    "*Not ranked, because some of their figures are lost: Al Lost.",
  ]
}

test "a footnote explains the dagger only if a row on show has one" {
  var veteran = blocker("Veteran", 10)
  veteran.lines.insert(0, season(1967, [(:games, 70)]))
  league = [blocker("Ash", 90), veteran]
  expect footnote(Board(league, fifty_games, 1)).size == 1
  expect footnote(Board(league, fifty_games, 2))[1]
    == "†Also played in seasons that can’t be counted. The league didn’t count blocks until 1968."
}

test "a gap is explained only if a man on show played in one of its seasons" {
  // The leader's career spans the strike, but he sat it out.
  leader = player("Leader", [season(1969, []), season(1990, [(:steals, 9), (:games, 80)])])
  striker = player("Striker", [season(1983, []), season(1990, [(:steals, 1), (:games, 80)])])
  steals = Choices { ..fifty_games, measure: :steals, span: years(1984, 2026) }
  note = "†Also played in seasons that can’t be counted. The league didn’t count steals until 1970."
  expect footnote(Board([leader, striker], steals, 1))[1] == note
  expect footnote(Board([leader, striker], steals, 2))[1]
    == "{note} Nobody counted steals in the scorers’ strike of 1982–1983."
}

test "seasons that she left out by choice earn no dagger" {
  var veteran = blocker("Veteran", 10)
  veteran.lines.insert(0, season(1989, [(:games, 70), (:blocks, 5)]))
  expect footnote(Board([veteran], Choices { ..fifty_games, span: years(1990, 1999) }, 5)).size == 1
}

const no_record = "Seasons with no record count toward neither the figure nor the minimum."

test "a footnote owns up to anyone's dropped season, but lists only those of the men on show" {
  var patchy = blocker("Patchy", 10)
  patchy.lines.insert(0, season(1967, []))
  patchy.lines.extend([season(1991, []), season(1992, []), season(1994, [])])
  (league, surviving) =
    ([blocker("Ash", 90), patchy], Choices { ..fifty_games, records: :surviving })
  expect footnote(Board(league[..1], surviving, 1)) == footnote(Board(league[..1], fifty_games, 1))
  expect footnote(Board(league, surviving, 1)) is [only] and only.ends_with("rounding. {no_record}")

  both = Board(league, surviving, 2)
  expect both.rows().map(marked_name) == ["Al Ash", "Al Patchy†‡"]
  expect footnote(both)[2..] == ["‡Leaves out seasons with no record: Al Patchy (1991–1992, 1994)."]
}

test "a gap that's crossed is explained whoever played in it, and earns no dagger" {
  var thief = player("Thief", [season(1981, [(:steals, 9), (:games, 80)])])
  steals = Choices { ..fifty_games, measure: :steals, span: years(1981, 1984), records: :surviving }
  ending = "{no_record} Nobody counted steals in the scorers’ strike of 1982–1983."
  expect footnote(Board([thief], steals, 1)) is [only] and only.ends_with(ending)

  thief.lines.push(season(1982, [(:games, 80)]))
  expect footnote(Board([thief], steals, 1))[1..]
    == ["‡Leaves out seasons with no record: Al Thief (1982)."]
}

test "a cut tie doesn't count the featured man, and is never said to be with him if he's lower" {
  league = [
    blocker("Ash", 90), blocker("Birch", 80), blocker("Cedar", 80), blocker("Dogwood", 80),
    blocker("Elm", 1),
  ]
  totals = Choices { ..fifty_games, rate: :total }
  start = "Minimum 50 games in 1968–2026."
  expect footnote(Board(league, totals, 2, featured: "Al Dogwood")) == [
    "{start} Top 2 of 5 who qualify. Also shown: Al Dogwood, tied for No. 2. "
      + "1 more player is tied with the last one shown.",
  ]
  expect footnote(Board(league, totals, 3, featured: "Al Dogwood"))
    == ["{start} Top 3 of 5 who qualify. Also shown: Al Dogwood, tied for No. 2."]
  expect footnote(Board(league, totals, 2, featured: "Al Elm")) == [
    "{start} Top 2 of 5 who qualify. Also shown: Al Elm, No. 5. 2 more players are tied for No. 2.",
  ]
}

test "the marks on an extra row are explained" {
  var patchy = blocker("Patchy", 10)
  patchy.lines.insert(0, season(1967, []))
  patchy.lines.push(season(1991, []))
  surviving = Choices { ..fifty_games, records: :surviving }
  expect footnote(Board([blocker("Ash", 90), patchy], surviving, 1, featured: "Al Patchy")) == [
    "Minimum 50 games in 1968–2026. Top 1 of 2 who qualify. Also shown: Al Patchy, No. 2. "
      + "Total blocks divided by total games, ranked before rounding. {no_record}",
    "†Also played in seasons that can’t be counted. The league didn’t count blocks until 1968.",
    "‡Leaves out seasons with no record: Al Patchy (1991).",
  ]
}
