import ../helpers/samples { blocker, fifty_games, lost_blocks, player, season, years }

test "a headline claims only the history that its span covers" {
  expect era(fifty_games) == "on record"
  expect era(Choices { ..fifty_games, measure: :points }) == "since 1968"
  expect era(Choices { ..fifty_games, measure: :points, span: all_time }) == "of all time"
  expect era(Choices { ..fifty_games, measure: :points, span: all_time, records: :surviving })
    == "of all time"
  expect era(Choices { ..fifty_games, measure: :assists, span: all_time, records: :surviving })
    == "on record"
  expect era(Choices { ..fifty_games, rate: :per_36, span: years(1974, 2026) }) == "on record"
  expect era(Choices { ..fifty_games, minimum: :minutes_1500, span: years(1974, 2026) })
    == "since 1974"
  expect era(Choices { ..fifty_games, measure: :steals, span: years(1984, 2026) }) == "since 1984"
  expect era(Choices { ..fifty_games, span: years(1980, 1989) }) == "of the 1980s"
  expect era(Choices { ..fifty_games, span: years(1981, 1990) }) == "from 1981 to 1990"
  expect era(Choices { ..fifty_games, span: years(2026, 2026) }) == "of 2026"
}

test "a tie at the top crowns everyone in it, even those with no room in the chart" {
  league = [blocker("Ash", 90), blocker("Birch", 90), blocker("Cedar", 90)]
  expect headline(Board(league[..2], fifty_games, 5))
    == "Game for game, Al Ash and Al Birch tie as the top shot blocker on record"
  expect headline(
    Board(league, Choices { ..fifty_games, rate: :total, span: years(1990, 1990) }, 2)
  ) == "3 players tied as the top shot blocker of 1990"
}

test "a headline has an asterisk if someone couldn't be ranked" {
  expect headline(Board([blocker("Ash", 90), lost_blocks("Lost", 80)], fifty_games, 5))
    == "Game for game, Al Ash is the top shot blocker on record*"
}

test "a rival below the minimum counts if what survives of his total matches the leader's" {
  rival =
    player("Brief", [season(1990, [(:blocks, 90), (:games, 20)]), season(1991, [(:games, 20)])])
  totals = Choices { ..fifty_games, rate: :total }
  expect headline(Board([blocker("Ash", 90), rival], totals, 5))
    == "Among those with 50 games, Al Ash is the top shot blocker on record"
  expect headline(Board([blocker("Ash", 91), rival], totals, 5))
    == "Al Ash is the top shot blocker on record"
}

test "an unranked man is a rival if he's at least level before rounding, however few his games" {
  // Ash has 1.125 a game. A man with nothing to divide by has no figure.
  (count, games, opening) = each(
    (9, 8, "Game for game, among those who can be ranked, "),
    (11_249, 10_000, "Game for game, "),
    (0, 0, "Game for game, "),
  )
  rival = player("Lost", [
    season(1990, [(:blocks, count), (:games, games)]),
    season(1991, [(:games, 80)]),
    season(1992, [(:blocks, 500)]),
  ])
  expect headline(Board([blocker("Ash", 90), rival], fifty_games, 5))
    == "{opening}Al Ash is the top shot blocker on record*"
}
