import ../helpers/samples { fifty_games, player, season }

fn comet() -> Player {
  player("Comet", [
    season(1967, [(:games, 80)]),
    season(1990, [(:blocks, 10), (:games, 80), (:minutes, 1_500)]),
    season(1991, [(:blocks, 20), (:games, 80)]),
    season(1992, [(:blocks, 30)]),
  ])
}

test "a man is said to qualify despite each season of minutes that's lost inside the span" {
  expect verdict(comet(), Choices { ..fifty_games, rate: :total, minimum: :minutes_1500 })
    == "He has 60 blocks for 1968–2026. He qualifies with at least 1,500 minutes, "
      + "though the record of his minutes for 1991 and 1992 is lost."
}

test "lost minutes are only blamed if they keep a man off the chart" {
  expect missing(comet(), Choices { ..fifty_games, minimum: :minutes_1500 }) == ["games for 1992"]
  expect missing(comet(), Choices { ..fifty_games, minimum: :minutes_6000 })
    == ["minutes for 1991", "games for 1992", "minutes for 1992"]
  expect missing(comet(), Choices { ..fifty_games, rate: :per_36, minimum: :minutes_1500 })
    == ["minutes for 1991", "minutes for 1992"]
}

fn striker() -> Player {
  player("Striker", [
    season(1990, [(:blocks, 10), (:games, 80), (:minutes, 1_500)]),
    season(1991, [(:games, 30), (:minutes, 5_000)]),
    season(1992, [(:blocks, 20), (:games, 70)]),
  ])
}

test "a floor of minutes leaves out those of a dropped season" {
  surviving = Choices { ..fifty_games, records: :surviving }
  expect verdict(striker(), Choices { ..surviving, minimum: :minutes_1500 })
    == "He has 30 blocks in 150 games for 1968–2026, which comes to 0.20. "
      + "His 1991 season is left out, because nobody has his blocks for 1991. "
      + "He qualifies with at least 1,500 minutes, though the record of his minutes for 1992 is lost."
  expect verdict(striker(), Choices { ..surviving, minimum: :minutes_6000 })
    == "He can’t be ranked, because nobody has his blocks for 1991 and minutes for 1992. "
      + "He has at least 1,500 minutes without 1991, and needs 6,000."
}

test "a man who misses the minimum even with a dropped season has just the one shortfall" {
  expect verdict(striker(), Choices { ..fifty_games, minimum: :games_200, records: :surviving })
    == "He has 180 games in 1968–2026, and needs 200."
}
