import ../words/boards { blocker, blocks }

fn bars(page: Picture) -> List<(F64, Ink)> {
  page.blocks.filter(block => block.is_bar).map(bar => (bar.width, bar.ink))
}

test "tied leaders share a place and the leader's ink" {
  league = [blocker("Ash", 45), blocker("Birch", 90), blocker("Cedar", 90)]
  page = lay_out(Board(league, blocks(), 5), Style {})
  expect page.labels.filter(label => label.role == :place).map(label => label.text)
    == ["T1", "T1", "3"]
  expect bars(page) == [(382.0, :orange), (382.0, :orange), (191.0, :tan)]
}

test "a leader with nothing has no bar" {
  expect bars(lay_out(Board([blocker("Ash", 0)], blocks(), 5), Style {})) == [(0.0, :orange)]
}
