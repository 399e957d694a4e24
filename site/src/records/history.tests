import ./seasons { all_time }

test "a record begins in the season after its gap" {
  expect not is_recorded(:blocks, 1967) and is_recorded(:blocks, 1968)
  expect not is_recorded(:minutes, 1973) and is_recorded(:minutes, 1974)
  expect not is_recorded(:turnovers, 1978) and is_recorded(:turnovers, 1979)
  expect not is_recorded(:threes, 1986) and is_recorded(:threes, 1987)
  expect is_recorded_throughout(:points, all_time)
}

test "a gap in the middle spoils a span whose ends are both recorded" {
  expect not is_recorded_throughout(:steals, Span { first: 1981, last: 1984 })
  expect is_recorded_throughout(:steals, Span { first: 1970, last: 1981 })
}

test "each gap in a span has its own explanation" {
  expect gaps_in(:steals, all_time).map(gap => gap.explanation()) == [
    "The league didn’t count steals until 1970.",
    "Nobody counted steals in the scorers’ strike of 1982–1983.",
  ]
}

test "a span crosses a gap only if it has a season on each side" {
  expect gaps_crossed(:steals, Span { first: 1981, last: 1984 }).map(gap => gap.cause) == [:strike]
  expect gaps_crossed(:steals, Span { first: 1982, last: 2026 }) == []
  expect gaps_crossed(:steals, Span { first: 1951, last: 1983 }) == []
}
