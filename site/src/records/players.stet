import ./history { Stat }
import ./seasons { Span, Year, all_time }

pub type Count = Int where it >= 0

// One player's season. A figure that nobody recorded has no entry, which is different from an
// entry of zero.
pub data Line { year: Year, figures: Map<Stat, Count> }

pub data Player { given_name: Text, surname: Text, club: Text, lines: List<Line> }

pub fn Line.figure(self, stat: Stat) -> Count? { @figures.get(stat) }

pub fn Player.name(self) -> Text { "{@given_name} {@surname}" }

pub fn Player.played_in(self, span: Span) -> Bool { @lines.any(line => span.has(line.year)) }

// From his first season in the span to his last.
pub fn Player.seasons_in(self, span: Span) -> Span? {
  claim (result is not none) == @played_in(span)
  claim if result is some(career) {
    span.has(career.first)
      and span.has(career.last)
      and @lines.any(line => line.year == career.first)
      and @lines.any(line => line.year == career.last)
      and @lines.all(line => span.has(line.year) == career.has(line.year))
  }

  years = @lines.map(line => line.year).filter(year => span.has(year))
  Span.between(try years.min(), try years.max())
}

// Whether the figure was written down for every season that he played in the span.
pub spec fn Player.has_all(self, stat: Stat, span: Span) -> Bool {
  every line in @lines {
    if span.has(line.year) { line.figures.has(stat) }
  }
}

// What a line adds to a sum. Without `has_all`, such a sum is only a floor.
pub spec fn Line.share(self, stat: Stat, span: Span) -> Int {
  if span.has(@year) and @figures.get(stat) is some(figure) { figure } else { 0 }
}

// One missing figure makes the whole total unknown, since to skip it would be to count it as zero.
pub fn Player.total(self, stat: Stat, span: Span) -> Count? {
  claim (result is not none) == @has_all(stat, span)
  claim if result is some(total) { total == @lines.sum(line => line.share(stat, span)) }

  var sum: Count = 0
  for line in @lines {
    if span.has(line.year) { sum += try line.figure(stat) }
  }

  sum
}

// The sum of those of his figures in the span that survive. Unlike `total`, it skips a lost one, so
// it's only a floor, and is never ranked.
pub fn Player.surviving_sum(self, stat: Stat, span: Span) -> Int {
  claim if @total(stat, span) is some(total) { result == total }
  claim result == @lines.sum(line => line.share(stat, span))

  // No other span gives him more than his whole career does.
  claim if span == all_time {
    every other: Span { @lines.sum(line => line.share(stat, other)) <= result }
  }

  @lines.sum(line => if span.has(line.year) { line.figure(stat) else 0 } else { 0 })
}
