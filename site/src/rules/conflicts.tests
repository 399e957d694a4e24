import ../helpers/samples { opening_chart, player, season, years }
import ../league/archive
import ./choices { Pick }

fn after_picking(pick: Pick) -> List<Conflict> {
  find(archive.all_players(), opening_chart.after(pick))
}

test "the measure, the rate and the minimum each need their own records" {
  expect after_picking(:measure(:points)).is_empty()
  expect after_picking(:seasons(years(1967, 2026))) == [:unrecorded(:measure, :blocks)]
  expect after_picking(:rate(:per_36)) == [:unrecorded(:rate, :minutes)]
  expect after_picking(:minimum(:minutes_1500)) == [:unrecorded(:minimum, :minutes)]
}

test "only a shot has attempts, and a percentage has to qualify by them" {
  expect after_picking(:rate(:percentage)) == [:not_a_shot(:rate), :percentage_without_attempts]
  expect after_picking(:minimum(:attempts_100)) == [:not_a_shot(:minimum)]
  expect mismatches(Choices { ..opening_chart, measure: :free_throws, rate: :percentage })
    == [:percentage_without_attempts]
}

test "only a total can do without a minimum" {
  expect after_picking(:minimum(:anyone)) == [:rate_without_minimum]
  expect mismatches(Choices { ..opening_chart, rate: :total, minimum: :anyone }).is_empty()
}

test "a leaderboard takes five players" {
  regular = player("Regular", [season(1990, [(:blocks, 9), (:games, 400)])])
  expect find(List.filled(4, regular), opening_chart)
    == [:too_few_qualify(SmallField { qualified: 4 })]
  expect find(List.filled(5, regular), opening_chart).is_empty()
}

test "the seasons are to blame for too few attempts only if whole careers have enough" {
  shooter = player("Shooter", [
    season(1986, []),
    season(1990, [(:threes, 9), (:three_attempts, 50)]),
    season(1991, [(:threes, 9), (:three_attempts, 50)]),
  ])
  wanted = Choices {
    measure: :threes,
    span: years(1990, 1990),
    rate: :total,
    minimum: :attempts_100,
  }

  expect find(List.filled(5, shooter), wanted) == [:too_few_qualify(SmallField { qualified: 0 })]
  expect find(List.filled(4, shooter), wanted) == [:out_of_reach(:three_attempts)]
}
