import ../helpers/samples { opening_chart, years }
import ../league/archive
import ../records/seasons { all_time }

fn fix(current: Choices, pick: Pick) -> Choices? {
  smallest_fix(archive.all_players(), current, pick)
}

test "the offer for a late statistic moves the start to its first season, and no further" {
  expect fix(opening_chart, :rate(:per_36))
    == Choices { ..opening_chart, rate: :per_36, span: years(1974, 2026) }
  expect fix(opening_chart, :measure(:threes))?.span == years(1987, 2026)
}

test "the offer for a gap in the middle of the span keeps the longer side" {
  expect fix(opening_chart, :measure(:steals))?.span == years(1984, 2026)
  expect fix(Choices { ..opening_chart, span: years(1968, 1986) }, :measure(:steals))?.span
    == years(1970, 1981)
}

test "an offer keeps the seasons that she asked for, and changes something else" {
  expect fix(opening_chart, :seasons(all_time))
    == Choices { ..opening_chart, measure: :points, span: all_time }
  expect fix(opening_chart, :seasons(years(1990, 1993)))
    == Choices { ..opening_chart, span: years(1990, 1993), minimum: :games_200 }
}

test "an offer that changes the minimum's unit keeps its level" {
  timed = Choices { ..opening_chart, span: years(1974, 2026), minimum: :minutes_12000 }
  expect fix(timed, :seasons(years(1968, 2026))) == opening_chart
}

test "two changes are offered before three" {
  // Three-pointers are nearer to blocks in the list, but would move the seasons too.
  expect fix(opening_chart, :rate(:percentage)) == Choices {
    ..opening_chart,
    measure: :field_goals,
    rate: :percentage,
    minimum: :attempts_2000,
  }
}

test "in an offer, a switch of records is one step, and loses a tie" {
  crossing = Choices { ..opening_chart, span: years(1970, 1984) }
  expect fix(crossing, :measure(:steals))
    == Choices { ..crossing, measure: :steals, records: :surviving }

  // Men with lost minutes would make up the five, but so would the next rate along.
  timed = Choices {
    measure: :points,
    span: years(1974, 1990),
    rate: :per_36,
    minimum: :minutes_12000,
  }

  wanted = Choices { ..timed, minimum: :minutes_25000 }
  expect is_allowed(archive.all_players(), Choices { ..wanted, records: :surviving })
  expect fix(timed, :minimum(:minutes_25000)) == Choices { ..wanted, rate: :per_game }
}

test "nothing is offered when nothing would work" {
  expect smallest_fix([], opening_chart, :seasons(all_time)) is none
}

fn label(choices: Choices) -> Text {
  Control.all.map(control => choices.picked(control).label()).join(" ")
}

// Where choices clash, this is proved. Where too few qualify, it depends on the league.
test "an offer for a field that's too small changes a choice that was named" {
  set_time_limit(1200s)
  league = archive.all_players()
  spans = [
    all_time,
    years(1987, 2026),
    years(1990, 1999),
    years(1984, 1984),
    years(1987, 1987),
    years(2026, 2026),
  ]
  picks = Measure.all.map(measure => Pick.measure(measure))
    + spans.map(span => Pick.seasons(span))
    + Rate.all.map(rate => Pick.rate(rate))
    + Minimum.all.map(minimum => Pick.minimum(minimum))
    + Records.all.map(records => Pick.records(records))
  var misleading = ""
  for current in spans.flat_map(every_mix).filter(choices => is_allowed(league, choices)) {
    for pick in picks {
      found = conflicts.find(league, current.after(pick))
      if found is not [:too_few_qualify(_) | :out_of_reach(_)] { continue }
      offered = smallest_fix(league, current, pick) else panic("there's always a way out")
      named = conflicts.blockers(found, pick.control())
      if named.all(control => offered.picked(control) == current.picked(control)) {
        misleading.add("{label(current)}, then {pick.label()}, offers {label(offered)}\n")
      }
    }
  }

  expect misleading == ""
}
