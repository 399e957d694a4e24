import ../helpers/samples { blocker, fifty_games, player, season, years }

const two_seasons = Choices { ..fifty_games, span: years(1990, 1991) }

test "a short, hot season can't lift a career rate" {
  // The average of his two seasons' rates would be 5.0, which would put him first.
  streaky = player("Streaky", [
    season(1990, [(:blocks, 80), (:games, 80)]),
    season(1991, [(:blocks, 18), (:games, 2)]),
  ])
  expect rank([streaky, blocker("Steady", 160)], two_seasons) == [
    Entry { player: 1, score: Score { amount: 160, per: 80 } },
    Entry { player: 0, score: Score { amount: 98, per: 82 } },
  ]
}

test "a player with a missing figure isn't ranked, and one with a real zero is" {
  patchy =
    player("Patchy", [season(1990, [(:blocks, 300), (:games, 80)]), season(1991, [(:games, 80)])])
  expect standing(patchy, two_seasons) == :incomplete
  expect standing(patchy, two_seasons.after(:rate(:total))) == :incomplete
  expect standing(blocker("Zero", 0), two_seasons) == :qualified(Score { amount: 0, per: 80 })
}

test "missing minutes neither divide a figure nor fail a minimum" {
  untimed = blocker("Untimed", 100)
  expect standing(untimed, two_seasons.after(:rate(:per_36))) == :incomplete
  expect standing(untimed, two_seasons.after(:minimum(:minutes_1500))) == :incomplete
}

test "surviving minutes meet a minimum by reaching it, inside the span" {
  minutes = each(1_499, 1_500)
  comet = player("Comet", [
    season(1989, [(:blocks, 9), (:games, 80), (:minutes, 3_000)]),
    season(1990, [(:blocks, 1), (:games, 80), (:minutes, minutes)]),
    season(1991, [(:blocks, 2), (:games, 70)]),
  ])
  expect standing(comet, two_seasons.after(:minimum(:minutes_1500)))
    == if minutes == 1_500 { :qualified(Score { amount: 3, per: 150 }) } else { :incomplete }
}

test "the minimum is met by reaching it, inside the span" {
  expect standing(blocker("Just", 1, games: 50), two_seasons) is :qualified(_)
  earlier = player("Earlier", [
    season(1989, [(:blocks, 1), (:games, 80)]),
    season(1990, [(:blocks, 1), (:games, 49)]),
  ])
  expect standing(earlier, two_seasons) == :short
}

test "only exact ties share a place" {
  league = [
    blocker("A", 100, games: 50),
    blocker("B", 2001, games: 1000),
    blocker("C", 160),
    blocker("D", 50, games: 50),
  ]
  entries = rank(league, two_seasons)
  expect entries.map(entry => (Int(entry.player), place_of(entry.score, entries)))
    == [(1, 1), (0, 2), (2, 2), (3, 4)]
}

expect rank([], two_seasons).is_empty()
