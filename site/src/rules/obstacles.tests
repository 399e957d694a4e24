import ../helpers/samples { player, season, years }
import ./conflicts { SmallField }

test "each choice that wasn't named has its own reason, with the offer's other changes made" {
  // It takes both seasons to reach 100 attempts, and the second has nothing to divide by.
  shooter = player("Shooter", [
    season(1990, [(:points, 9), (:games, 80), (:free_throws, 9), (:free_throw_attempts, 50)]),
    season(1991, [(:free_throws, 9), (:free_throw_attempts, 50)]),
  ])
  (league, pick) = (List.filled(5, shooter), Pick.minimum(:attempts_100))
  current = Choices {
    measure: :points,
    span: years(1990, 1990),
    rate: :per_game,
    minimum: :games_50,
  }

  fix = Choices {
    measure: :free_throws,
    span: years(1990, 1991),
    rate: :total,
    minimum: :attempts_100,
  }

  expect smallest_fix(league, current, pick) == fix
  expect further(league, current, pick, fix) == [
    Obstacle {
      control: :seasons,
      kept: Choices { ..fix, span: years(1990, 1990) },
      found: [:too_few_qualify(SmallField { qualified: 0 })],
    },
    Obstacle {
      control: :rate,
      kept: Choices { ..fix, rate: :per_game },
      found: [:too_few_qualify(SmallField { qualified: 0, unranked: 5, blames_rate: true })],
    },
  ]
}
