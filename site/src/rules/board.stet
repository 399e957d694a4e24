// The facts of one chart. Its bars, headline and footnote are all made from a Board and from
// nothing else, so they can't fall out of step with each other.
import ../records/history { Gap }
import ../records/players { Player }
import ../records/seasons { Span }
import ./choices { Choices }
import ./ranking { Entry }
import ./standings { Score, standing }

pub data Row {
  place: Int,
  name: Text,
  club: Text,
  seasons: Span,
  score: Score,
  // The gaps outside the span that he played in, of the measure or of what it's divided by.
  gaps: List<Gap>,
  // The seasons inside the span that his score leaves out.
  dropped: List<Span>,
}

// Whether he has a season outside the span, before it or after it, that the records can't measure.
pub fn Row.played_in_gaps(self) -> Bool { not @gaps.is_empty() }

pub fn Row.drops_seasons(self) -> Bool { not @dropped.is_empty() }

// Whether the dagger's note has to give this gap when he's on show.
spec fn touches(gap: Gap, player: Player, choices: Choices) -> Bool {
  (gap.stat == choices.measure.stat or choices.divisor() == gap.stat) and any line in player.lines {
    gap.span.first <= line.year <= gap.span.last and not choices.span.has(line.year)
  }
}

// Whether a row is true of its man in these five things:
// - It has a dagger just if he played in a season outside the span when the league lacked the
//   measure, or what it's divided by.
// - Its gaps are just those that the dagger's note has to give for him.
// - Its dropped seasons are just his.
// - Its club is his.
// - Its years run from his first season in the span to his last.
spec fn Row.describes(self, player: Player, choices: Choices) -> Bool {
  has_dagger = any line in player.lines {
    not choices.span.has(line.year)
      and (not history.is_recorded(choices.measure.stat, line.year)
        or (choices.divisor() is some(stat) and not history.is_recorded(stat, line.year)))
  }

  @played_in_gaps() == has_dagger
    and (every gap in history.gaps { @gaps.has(gap) == touches(gap, player, choices) })
    and standings.are_his_dropped_seasons(@dropped, player, choices)
    and @club == player.club
    and player.seasons_in(choices.span) == @seasons
}

pub type Board {
  pub readonly choices: Choices,
  // Everyone who qualifies, best first. The list has room for the first `listed` of them.
  pub readonly field: List<Row>,
  pub readonly listed: Size,
  // Where the featured man is in the field. One who isn't ranked leaves no trace on a Board.
  pub readonly featured: Size?,
  // The players who can't be placed, because one of their figures is missing.
  pub readonly unranked: List<Text>,
  // In a chart of totals, someone who missed the minimum has as many as the leader.
  pub readonly has_rival_below_minimum: Bool,
  // What survives of an unranked man's record is as good as the leader's.
  pub readonly has_unranked_rival: Bool,
}
  claim @listed <= @field.size
  claim if @featured is some(position) { position < @field.size }
  // A better figure has a better place, so only exact ties share one.
  claim every a in @field {
    every b in @field { (a.place < b.place) == a.score.beats(b.score) }
  }

spec fn has_no_namesakes(league: [Player]) -> Bool {
  every i in 0..league.size {
    every j in 0..league.size { i == j or league[i].name() != league[j].name() }
  }
}

pub fn Board.new(
  league: [Player],
  choices: Choices,
  length: Size,
  featured: Text? = none,
) -> Board {
  spec ranked = ranking.rank(league, choices)
  claim result.choices == choices
  claim result.field.size == ranked.size and result.listed == min(length, ranked.size)
  claim every i in 0..ranked.size {
    result.field[i].score == ranked[i].score
      and result.field[i].name == league[ranked[i].player].name()
      and result.field[i].place == ranking.place_of(ranked[i].score, ranked)
  }

  claim every i in 0..ranked.size { result.field[i].describes(league[ranked[i].player], choices) }

  claim match result.featured {
    some(position) => featured == result.field[position].name
    none => every row in result.field { featured != row.name }
  }

  // A man is featured on the chart just if he qualifies, and then the figure is his own.
  claim every man in league {
    if featured == man.name() and standing(man, choices) is :qualified(_) {
      result.featured is not none
    }
  }

  claim if result.featured is some(position) {
    any man in league {
      featured == man.name() and standing(man, choices) == :qualified(result.field[position].score)
    }
  }

  claim every player in league {
    if standing(player, choices) is :incomplete { result.unranked.has(player.name()) }
  }

  // Nobody else is named as unranked, and nobody is named twice.
  claim result.unranked == league
    .filter(player => standing(player, choices) is :incomplete)
    .map(player => player.name())

  // A reader never finds the same man both in the ranking and among the unranked.
  claim if has_no_namesakes(league) {
    every row in result.field { not result.unranked.has(row.name) }
  }

  claim result.has_rival_below_minimum
    == (choices.rate == :total and not ranked.is_empty() and any player in league {
      standing(player, choices) is :short
        and player.surviving_sum(choices.measure.stat, choices.span) >= result.field[0].score.amount
    })

  claim result.has_unranked_rival
    == (not ranked.is_empty() and any player in league {
      standing(player, choices) is :incomplete
        and standings.is_as_good_on_record(player, choices, result.field[0].score)
    })

  entries = ranking.rank(league, choices)
  prove every a in entries {
    every b in entries {
      (ranking.place_of(a.score, entries) < ranking.place_of(b.score, entries))
        == a.score.beats(b.score)
    }
  } by {
    ranking.places_follow_figures(entries, a, b)
  }

  prove every entry in entries {
    entry.player < league.size
      and standing(league[entry.player], choices) == :qualified(entry.score)
  }

  prove every i, man in league {
    if standing(man, choices) is :qualified(_) {
      any entry in entries { entry.player == i }
    }
  }

  field = entries.map(entry => row_for(entry, entries, league[entry.player], choices))

  unranked =
    league.filter(player => standing(player, choices) is :incomplete).map(player => player.name())
  prove every name in unranked {
    any i in 0..league.size {
      name == league[i].name() and standing(league[i], choices) is :incomplete
    }
  }

  Board {
    choices,
    field,
    listed: min(length, entries.size),
    featured: field.find_where(row => featured == row.name),
    unranked,
    has_rival_below_minimum: entries.first() is some(leader)
      and league.any(player => is_rival_below_minimum(player, leader.score, choices)),
    has_unranked_rival: entries.first() is some(leader)
      and league.any(player => is_unranked_rival(player, leader.score, choices)),
  }
}

// Featuring a man changes nobody's place or figure, and none of the facts behind the headline. If
// he isn't ranked, it changes nothing at all.
pub proof fn featuring_moves_nobody(league: [Player], choices: Choices, length: Size, name: Text) {
  spec plain = Board(league, choices, length)
  spec board = Board(league, choices, length, featured: name)
  claim board.field == plain.field and board.listed == plain.listed
  claim board.unranked == plain.unranked
  claim board.has_rival_below_minimum == plain.has_rival_below_minimum
  claim board.has_unranked_rival == plain.has_unranked_rival
  claim plain.featured is none and plain.rows().size == min(length, plain.field.size)
  claim if board.featured is none { board == plain }
}

// A rate's minimum is there to discount a short career, but a total stands however short it was.
fn is_rival_below_minimum(player: Player, best: Score, choices: Choices) -> Bool {
  choices.rate == :total
    and standing(player, choices) is :short
    and player.surviving_sum(choices.measure.stat, choices.span) >= best.amount
}

fn is_unranked_rival(player: Player, best: Score, choices: Choices) -> Bool {
  standing(player, choices) is :incomplete
    and standings.score_on_record(player, choices) is some(score)
    and not best.beats(score)
}

fn row_for(entry: Entry, entries: [Entry], player: Player, choices: Choices) -> Row {
  claim result.describes(player, choices)

  Row {
    place: ranking.place_of(entry.score, entries),
    name: player.name(),
    club: player.club,
    seasons: player.seasons_in(choices.span) else panic("whoever qualifies has played in the span"),
    score: entry.score,
    gaps: gaps_played_in(player, choices),
    dropped: standings.dropped_seasons(player, choices),
  }
}

fn gaps_played_in(player: Player, choices: Choices) -> List<Gap> {
  claim result.is_empty() == every line in player.lines {
    choices.span.has(line.year) or choices.is_measurable_in(line.year)
  }

  history.gaps.filter(
    gap => choices.figure_needs(gap.stat)
      and player.lines.any(line => gap.span.has(line.year) and not choices.span.has(line.year))
  )
}

// The featured man's row, if he's ranked and the list has no room for him.
pub fn Board.extra_row(self) -> Row? {
  if @featured is some(position) and position >= @listed { @field[position] } else { none }
}

// Every row on show, from the top down.
pub fn Board.rows(self) -> List<Row> {
  claim result.size == @listed + Int(@featured is some(position) and position >= @listed)
  claim every i in 0..@listed { result[i] == @field[i] }
  claim if @featured is some(position) { result[min(position, @listed)] == @field[position] }

  var rows: List<Row> = @field[..@listed]
  if @extra_row() is some(row) { rows.push(row) }
  rows
}

// Whether this row's bar has the strong color.
pub fn Board.lights_up(self, row: Row) -> Bool {
  if @featured is some(position) { row.name == @field[position].name } else { row.place == 1 }
}

pub fn Board.leaders(self) -> List<Row> { @field.filter(row => row.place == 1) }

// The gaps outside the span that the men on show played in, in the order of `history.gaps`.
pub fn Board.gaps(self) -> List<Gap> {
  claim every gap: Gap {
    result.has(gap) == (history.gaps.has(gap) and any row in @rows() { row.gaps.has(gap) })
  }

  history.gaps.filter(gap => @rows().any(row => row.gaps.has(gap)))
}

// The rows on show that have a dropped season, in their order.
pub fn Board.rows_with_drops(self) -> List<Row> {
  claim result == @rows().filter(row => not row.dropped.is_empty())
  claim result.is_empty() != any row in @rows() { row.drops_seasons() }

  @rows().filter(row => row.drops_seasons())
}

pub fn Board.shares_place(self, row: Row) -> Bool {
  claim if @field.has(row) {
    result == (@field.count(other => other.score.is_level_with(row.score)) > 1)
  }

  @field.count(other => other.place == row.place) > 1
}

// A shared place is written as "T3".
pub fn Board.place_label(self, row: Row) -> Text {
  if @shares_place(row) { "T{row.place}" } else { "{row.place}" }
}

// How many players are level with the last one in the list, and have no row.
pub fn Board.tied_but_cut(self) -> Int {
  claim result
    == if @listed == 0 {
      0
    } else {
      last = @field[@listed - 1].score
      @field[@listed..].count(row => row.score.is_level_with(last))
        - Int(@extra_row() is some(extra) and extra.score.is_level_with(last))
    }

  last = @field[..@listed].last() else return 0
  @field[@listed..].count(row => row.place == last.place) - Int(@extra_row()?.place == last.place)
}

// The last place in the list, if an extra row with a worse one comes after it.
pub fn Board.place_above_extra(self) -> Int? {
  claim result
    == if @listed > 0 and @field[@listed - 1].score.beats(@rows()[@rows().size - 1].score) {
      some(@field[@listed - 1].place)
    } else {
      none
    }

  (last, extra) = (try @field[..@listed].last(), try @extra_row())
  if last.place < extra.place { last.place } else { none }
}
