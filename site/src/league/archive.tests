test "no two players have the same name" {
  names = all_players().map(player => player.name())
  expect names.size == 504 and Set.of(names).size == 504
}

test "a figure is in the archive just when the league kept it and its page survives" {
  lost: List<(Text, Int, Stat)> = [
    ("Pilots", 1958, :rebounds), ("Foundrymen", 1972, :blocks), ("Comets", 1984, :minutes),
  ]
  for player in all_players() {
    for line in player.lines {
      for stat in Stat.all {
        is_kept =
          history.is_recorded(stat, line.year) and not lost.has((player.club, line.year, stat))
        expect line.figures.has(stat) == is_kept
      }
    }
  }
}

test "every season's figures add up" {
  for player in all_players() {
    for line in player.lines {
      figures = line.figures
      threes = if line.year < 1987 { 0 } else { figures[:threes] }
      expect figures[:points] == 2 * figures[:field_goals] + threes + figures[:free_throws]
      expect 1 <= figures[:games] <= 80
      expect figures[:field_goals] <= figures[:field_goal_attempts]
      expect figures[:free_throws] <= figures[:free_throw_attempts]
      if line.figure(:three_attempts) is some(attempts) { expect threes <= attempts }
      if line.figure(:minutes) is some(minutes) { expect 0 < minutes <= 48 * figures[:games] }
    }
  }
}
