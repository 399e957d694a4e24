import ../helpers/samples { blocker, fifty_games, player, season, years }

const two_seasons = Choices { ..fifty_games, span: years(1990, 1991) }
const what_survives = Choices { ..fifty_games, span: years(1990, 1992), records: :surviving }

test "the minimum is met by reaching it, inside the span" {
  expect standing(blocker("Just", 1, games: 50), two_seasons) is :qualified(_)
  earlier = player("Earlier", [
    season(1989, [(:blocks, 1), (:games, 80)]),
    season(1990, [(:blocks, 1), (:games, 49)]),
  ])
  expect standing(earlier, two_seasons) == :short
}

test "a player with a missing figure isn't ranked, and one with a real zero is" {
  patchy =
    player("Patchy", [season(1990, [(:blocks, 300), (:games, 80)]), season(1991, [(:games, 80)])])
  expect standing(patchy, two_seasons) == :incomplete
  expect standing(patchy, two_seasons.after(:rate(:total))) == :incomplete
  expect standing(blocker("Zero", 0), two_seasons) == :qualified(Score { amount: 0, per: 80 })
}

test "missing minutes neither divide a figure nor fail a minimum" {
  untimed = blocker("Untimed", 100)
  expect standing(untimed, two_seasons.after(:rate(:per_36))) == :incomplete
  expect standing(untimed, two_seasons.after(:minimum(:minutes_1500))) == :incomplete
}

test "surviving minutes meet a minimum by reaching it, inside the span" {
  minutes = each(1_499, 1_500)
  comet = player("Comet", [
    season(1989, [(:blocks, 9), (:games, 80), (:minutes, 3_000)]),
    season(1990, [(:blocks, 1), (:games, 80), (:minutes, minutes)]),
    season(1991, [(:blocks, 2), (:games, 70)]),
  ])
  expect standing(comet, two_seasons.after(:minimum(:minutes_1500)))
    == if minutes == 1_500 { :qualified(Score { amount: 3, per: 150 }) } else { :incomplete }
}

// His blocks for 1991 are lost.
fn patchy(kept_games: u16, dropped_games: u16) -> Player {
  player("Patchy", [
    season(1989, [(:blocks, 999), (:games, 80)]),
    season(1990, [(:blocks, 100), (:games, kept_games)]),
    season(1991, [(:games, dropped_games)]),
  ])
}

test "a season that lacks either half of a rate adds to neither" {
  var man = patchy(50, 80)
  man.lines.push(season(1992, [(:blocks, 70)]))
  expect standing(man, what_survives) == :qualified(Score { amount: 100, per: 50 })
  expect standing(man, Choices { ..what_survives, records: :complete }) == :incomplete
}

test "a dropped season neither meets the minimum nor makes a man miss it" {
  expect standing(patchy(49, 1), what_survives) == :incomplete
  expect standing(patchy(48, 1), what_survives) == :short
}

test "a season that lacks only what the minimum counts isn't dropped" {
  minutes = each(1_499, 1_500)
  comet = player("Comet", [
    season(1990, [(:blocks, 1), (:games, 80), (:minutes, minutes)]),
    season(1991, [(:blocks, 2), (:games, 70)]),
    season(1992, [(:games, 60), (:minutes, 3_000)]),
  ])
  expect standing(comet, Choices { ..what_survives, minimum: :minutes_1500 })
    == if minutes == 1_500 { :qualified(Score { amount: 3, per: 150 }) } else { :incomplete }
}

test "a man with nothing left has no figure, and a total never skips a season" {
  anyone = Choices { ..what_survives, minimum: :anyone }
  expect standing(patchy(80, 80), Choices { ..anyone, span: years(1991, 1991) }) == :incomplete
  expect standing(patchy(80, 80), Choices { ..anyone, rate: :total }) == :incomplete
}
