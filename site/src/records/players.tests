import ../helpers/samples { player, season, years }

fn patchy() -> Player {
  player("Patchy", [
    season(1990, [(:blocks, 10)]),
    season(1991, [(:blocks, 0)]),
    season(1992, []),
    season(1994, [(:blocks, 7)]),
  ])
}

test "a recorded zero counts, and a missing figure makes the total unknown" {
  expect patchy().total(:blocks, years(1990, 1991)) == 10
  expect patchy().total(:blocks, years(1991, 1991)) == 0
  expect patchy().total(:blocks, years(1990, 1992)) is none
}

test "a season that a man sat out isn't a missing figure" {
  expect patchy().total(:blocks, years(1993, 2000)) == 7
  expect patchy().seasons_in(years(1993, 2000)) == years(1994, 1994)
  expect patchy().seasons_in(years(1993, 1993)) is none
}
