import ../helpers/samples { opening_chart, years }
import ../league/archive
import ../records/seasons { first_year, last_year }
import ./choices { Measure, Minimum, Rate, Records }

fn opened() -> Desk {
  Desk.open(archive.all_players(), opening_chart) else panic("that's allowed")
}

test "a blocked option changes nothing until its offer is accepted" {
  var desk = opened()
  desk.pick(:measure(:turnovers))
  expect desk.choices == opening_chart
  desk.accept()
  desk.accept()
  expect desk.choices == Choices { ..opening_chart, measure: :turnovers, span: years(1979, 2026) }
}

test "an offer lapses when she declines it or picks something else" {
  var desk = opened()
  desk.pick(:measure(:turnovers))
  desk.decline()
  desk.accept()
  expect desk.choices == opening_chart
  desk.pick(:measure(:turnovers))
  desk.pick(:rate(:total))
  desk.accept()
  expect desk.choices == Choices { ..opening_chart, rate: :total }
}

// A fix is proved to be found whenever any chart includes the pick. So these two tests show that in
// this league, every blocked option has a way out, wherever she starts from.
test "every measure, rate, minimum and kind of records has some chart that's allowed" {
  picks = Measure.all.map(measure => Pick.measure(measure))
    + Rate.all.map(rate => Pick.rate(rate))
    + Minimum.all.map(minimum => Pick.minimum(minimum))
    + Records.all.map(records => Pick.records(records))
  var desk = opened()
  for pick in picks {
    desk.pick(pick)
    desk.accept()
    expect desk.choices.has(pick)
  }
}

test "every span has some chart that's allowed" {
  league = archive.all_players()
  for first in first_year..=last_year {
    for last in first..=last_year {
      span = years(first, last)
      expect is_allowed(league, Choices { measure: :points, span, rate: :total, minimum: :anyone })
    }
  }
}
