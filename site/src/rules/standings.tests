import ../records/samples { player, season, years }

fn surviving() -> Choices {
  Choices {
    measure: :blocks,
    span: years(1990, 1992),
    rate: :per_game,
    minimum: :games_50,
    records: :surviving,
  }
}

// His blocks for 1991 are lost.
fn patchy(kept_games: u16, dropped_games: u16) -> Player {
  player("Patchy", [
    season(1989, [(:blocks, 999), (:games, 80)]),
    season(1990, [(:blocks, 100), (:games, kept_games)]),
    season(1991, [(:games, dropped_games)]),
  ])
}

test "a season that lacks either half of a rate adds to neither" {
  var man = patchy(50, 80)
  man.lines.push(season(1992, [(:blocks, 70)]))
  expect standing(man, surviving()) == :qualified(Score { amount: 100, per: 50 })
  expect standing(man, Choices { ..surviving(), records: :complete }) == :incomplete
}

test "a dropped season neither meets the minimum nor makes him miss it" {
  expect standing(patchy(49, 1), surviving()) == :incomplete
  expect standing(patchy(48, 1), surviving()) == :short
}

test "a season that lacks only what the minimum counts isn't dropped" {
  minutes = each(1_499, 1_500)
  comet = player("Comet", [
    season(1990, [(:blocks, 1), (:games, 80), (:minutes, minutes)]),
    season(1991, [(:blocks, 2), (:games, 70)]),
    season(1992, [(:games, 60), (:minutes, 3_000)]),
  ])
  expect standing(comet, Choices { ..surviving(), minimum: :minutes_1500 })
    == if minutes == 1_500 { :qualified(Score { amount: 3, per: 150 }) } else { :incomplete }
}

test "a man with nothing left has no figure, and a total never skips a season" {
  anyone = Choices { ..surviving(), minimum: :anyone }
  expect standing(patchy(80, 80), Choices { ..anyone, span: years(1991, 1991) }) == :incomplete
  expect standing(patchy(80, 80), Choices { ..anyone, rate: :total }) == :incomplete
}
