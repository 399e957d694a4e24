// The facts of one chart. Its bars, headline and footnote are all made from a Board and from
// nothing else, so they can't fall out of step with each other.
import ../records/history { Gap }
import ../records/players { Player }
import ../records/seasons { Span }
import ./choices { Choices }
import ./ranking { Entry }
import ./standings { Score, standing }

pub data Row {
  place: Int,
  name: Text,
  club: Text,
  seasons: Span,
  score: Score,
  // The gaps outside the span that he played in, of the measure or of what it's divided by.
  gaps: List<Gap>,
  // The seasons inside the span that his score leaves out.
  dropped: List<Span>,
}

pub fn Row.outlasts_records(self) -> Bool { not @gaps.is_empty() }

pub fn Row.drops_seasons(self) -> Bool { not @dropped.is_empty() }

pub fn Row.marked_name(self) -> Text {
  claim if @drops_seasons() { result.ends_with("‡") }

  name = if @outlasts_records() { "{@name}†" } else { @name }
  if @drops_seasons() { "{name}‡" } else { name }
}

// Whether the dagger's note has to give this gap when he's on show.
spec fn touches(gap: Gap, player: Player, choices: Choices) -> Bool {
  (gap.stat == choices.measure.stat or choices.divisor() == gap.stat) and any line in player.lines {
    gap.span.first <= line.year <= gap.span.last and not choices.span.has(line.year)
  }
}

// A row has a dagger just if he played in a season outside the span when the league lacked the
// measure, or what it's divided by.
spec fn Row.describes(self, player: Player, choices: Choices) -> Bool {
  has_dagger = any line in player.lines {
    not choices.span.has(line.year)
      and (not history.is_recorded(choices.measure.stat, line.year)
        or (choices.divisor() is some(stat) and not history.is_recorded(stat, line.year)))
  }

  @outlasts_records() == has_dagger
    and (every gap in history.gaps { @gaps.has(gap) == touches(gap, player, choices) })
    and standings.are_his_dropped_seasons(@dropped, player, choices)
    and @club == player.club
    and player.seasons_in(choices.span) == @seasons
}

pub type Board {
  pub readonly choices: Choices,
  // Everyone who qualifies, best first. The chart has room for the first `shown` of them.
  pub readonly field: List<Row>,
  pub readonly shown: Size,
  // The players who can't be placed, because one of their figures is missing.
  pub readonly unranked: List<Text>,
  // In a chart of totals, someone who missed the minimum has as many as the leader.
  pub readonly minimum_decides_leader: Bool,
}
  claim @shown <= @field.size
  // A better figure has a better place, so only exact ties share one.
  claim every a in @field {
    every b in @field { (a.place < b.place) == a.score.beats(b.score) }
  }

spec fn has_no_namesakes(league: [Player]) -> Bool {
  every i in 0..league.size {
    every j in 0..league.size { i == j or league[i].name() != league[j].name() }
  }
}

pub fn Board.new(league: [Player], choices: Choices, length: Size) -> Board {
  spec ranked = ranking.rank(league, choices)
  claim result.choices == choices
  claim result.field.size == ranked.size and result.shown == min(length, ranked.size)
  claim every i in 0..ranked.size {
    result.field[i].score == ranked[i].score
      and result.field[i].name == league[ranked[i].player].name()
      and result.field[i].place == ranking.place_of(ranked[i].score, ranked)
  }

  claim every i in 0..ranked.size { result.field[i].describes(league[ranked[i].player], choices) }

  claim every player in league {
    if standing(player, choices) is :incomplete { result.unranked.has(player.name()) }
  }

  // Nobody else is named as unranked, and nobody is named twice.
  claim result.unranked == league
    .filter(player => standing(player, choices) is :incomplete)
    .map(player => player.name())

  // A reader never finds the same man both in the ranking and among the unranked.
  claim if has_no_namesakes(league) {
    every row in result.field { not result.unranked.has(row.name) }
  }

  claim result.minimum_decides_leader
    == (choices.rate == :total and not ranked.is_empty() and any player in league {
      standing(player, choices) is :short
        and player.at_least(choices.measure.stat, choices.span) >= result.field[0].score.amount
    })

  entries = ranking.rank(league, choices)
  prove every a in entries {
    every b in entries {
      (ranking.place_of(a.score, entries) < ranking.place_of(b.score, entries))
        == a.score.beats(b.score)
    }
  } by {
    ranking.places_follow_figures(entries, a, b)
  }

  Board {
    choices,
    field: entries.map(entry => row_for(entry, entries, league[entry.player], choices)),
    shown: min(length, entries.size),
    unranked: league
      .filter(player => standing(player, choices) is :incomplete)
      .map(player => player.name()),
    minimum_decides_leader: entries.first() is some(leader)
      and has_rival_below_minimum(leader.score, league, choices),
  }
}

// A rate's minimum is there to discount a short career, but a total stands however short it was.
fn has_rival_below_minimum(best: Score, league: [Player], choices: Choices) -> Bool {
  choices.rate == :total
    and league.any(
      player => standing(player, choices) is :short
        and player.at_least(choices.measure.stat, choices.span) >= best.amount
    )
}

fn row_for(entry: Entry, entries: [Entry], player: Player, choices: Choices) -> Row {
  claim result.describes(player, choices)

  Row {
    place: ranking.place_of(entry.score, entries),
    name: player.name(),
    club: player.club,
    seasons: player.seasons_in(choices.span) else panic("whoever qualifies has played in the span"),
    score: entry.score,
    gaps: gaps_played_in(player, choices),
    dropped: standings.dropped_seasons(player, choices),
  }
}

fn gaps_played_in(player: Player, choices: Choices) -> List<Gap> {
  claim result.is_empty() == every line in player.lines {
    choices.span.has(line.year) or choices.is_measurable_in(line.year)
  }

  history.gaps.filter(
    gap => (gap.stat == choices.measure.stat or choices.divisor() == gap.stat)
      and player.lines.any(line => gap.span.has(line.year) and not choices.span.has(line.year))
  )
}

pub fn Board.rows(self) -> [Row] { @field[..@shown] }

pub fn Board.leaders(self) -> List<Row> { @field.filter(row => row.place == 1) }

// The gaps outside the span that the men on show played in, in the order of `history.gaps`.
pub fn Board.gaps(self) -> List<Gap> {
  claim every gap: Gap {
    result.has(gap) == (history.gaps.has(gap) and any row in @rows() { row.gaps.has(gap) })
  }

  history.gaps.filter(gap => @rows().any(row => row.gaps.has(gap)))
}

// The rows on show that have a dropped season, in their order.
pub fn Board.rows_with_drops(self) -> List<Row> {
  claim result == @field[..@shown].filter(row => not row.dropped.is_empty())
  claim result.is_empty() != any row in @rows() { row.drops_seasons() }

  @rows().filter(row => row.drops_seasons())
}

// A shared place is written as "T3".
pub fn Board.place_label(self, row: Row) -> Text {
  if @field.count(other => other.place == row.place) > 1 { "T{row.place}" } else { "{row.place}" }
}

// How many players are level with the last one shown, and had no room.
pub fn Board.tied_but_cut(self) -> Int {
  claim result
    == if @shown == 0 {
      0
    } else {
      @field[@shown..].count(row => row.score.is_level_with(@field[@shown - 1].score))
    }

  last = @rows().last() else return 0
  @field[@shown..].count(row => row.place == last.place)
}
