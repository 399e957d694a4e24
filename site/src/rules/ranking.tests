import ../helpers/samples { blocker, fifty_games, player, season }

test "a short, hot season can't lift a career rate" {
  // The average of his two seasons' rates would be 5.0, which would put him first.
  streaky = player("Streaky", [
    season(1990, [(:blocks, 80), (:games, 80)]),
    season(1991, [(:blocks, 18), (:games, 2)]),
  ])
  expect rank([streaky, blocker("Steady", 160)], fifty_games) == [
    Entry { player: 1, score: Score { amount: 160, per: 80 } },
    Entry { player: 0, score: Score { amount: 98, per: 82 } },
  ]
}

test "only exact ties share a place" {
  league = [
    blocker("A", 100, games: 50),
    blocker("B", 2001, games: 1000),
    blocker("C", 160),
    blocker("D", 50, games: 50),
  ]
  entries = rank(league, fifty_games)
  expect entries.map(entry => (Int(entry.player), place_of(entry.score, entries)))
    == [(1, 1), (0, 2), (2, 2), (3, 4)]
}

expect rank([], fifty_games).is_empty()
