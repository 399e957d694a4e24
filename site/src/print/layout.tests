import ../helpers/samples { blocker, fifty_games, lost_blocks }

fn bars(page: Picture) -> List<(F64, Ink)> {
  page.blocks.filter(block => block.is_bar).map(bar => (bar.width, bar.ink))
}

test "tied leaders share a place and the leader's ink" {
  league = [blocker("Ash", 45), blocker("Birch", 90), blocker("Cedar", 90)]
  page = lay_out(Board(league, fifty_games, 5), Style {})
  expect page.labels.filter(label => label.role == :place).map(label => label.text)
    == ["T1", "T1", "3"]
  expect bars(page) == [(382.0, :orange), (382.0, :orange), (191.0, :tan)]
}

test "a leader with nothing has no bar" {
  expect bars(lay_out(Board([blocker("Ash", 0)], fifty_games, 5), Style {})) == [(0.0, :orange)]
}

test "only the featured man has the strong ink, even if he shares the lead" {
  league = [blocker("Ash", 45), blocker("Birch", 90), blocker("Cedar", 90)]
  expect bars(lay_out(Board(league, fifty_games, 5, featured: "Al Cedar"), Style {}))
    == [(382.0, :tan), (382.0, :orange), (191.0, :tan)]
  expect bars(lay_out(Board(league, fifty_games, 5, featured: "Al Ash"), Style { press: :mono }))
    == [(382.0, :gray), (382.0, :gray), (191.0, :black)]
}

test "an extra row comes after a gap, on the same scale, and moves nothing above it" {
  league = [blocker("Ash", 90), blocker("Birch", 80), blocker("Cedar", 70), blocker("Elm", 45)]
  plain = lay_out(Board(league, fifty_games, 2), Style {})
  page = lay_out(Board(league, fifty_games, 2, featured: "Al Elm"), Style {})
  expect bars(page) == [(382.0, :tan), (339.6, :tan), (191.0, :orange)]
  tops = page.blocks.filter(block => block.is_bar).map(bar => bar.y)
  expect tops[1] - tops[0] == 34.0 and tops[2] - tops[1] == 45.0

  above = plain.labels.filter(label => label.role is not :footnote | :source)
  expect page.labels[..above.size] == above
  expect page.labels[above.size..above.size + 4].map(label => label.text)
    == ["4", "Al Elm", "Pilots, 1990", "0.56"]
}

test "a featured man who isn't ranked changes nothing" {
  league = [
    blocker("Ash", 90), blocker("Birch", 80), lost_blocks("Lost", 50), lost_blocks("Brief", 49),
  ]
  expect lay_out(Board(league, fifty_games, 1, featured: each("Al Lost", "Al Brief")), Style {})
    == lay_out(Board(league, fifty_games, 1), Style {})
}
