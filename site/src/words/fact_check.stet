// The working behind a chart: where every player stands, and why.
import ../records/history { Stat }
import ../records/players { Line, Player }
import ../records/seasons { Span }
import ../rules/board { Board }
import ../rules/choices { Choices }
import ../rules/standings { Score, Standing, dropped_seasons, reaches_minimum, standing }
import ./figures { figure }
import ./lists { with_and }
import ./marks { Mark }

// What the table says in place of a figure, in the order that it lists those men.
pub const labels_without_figure: List<(Standing, Text)> = [
  (:incomplete, "Figures lost"),
  (:short, "Below the minimum"),
  (:absent, "Outside the seasons"),
]

pub table divisor_heading(divisor: Stat) -> Str {
  :games   => "Games"
  :minutes => "Minutes"
  _        => "Attempts"
}

// The note goes under the table if any ranked man has the mark, whichever page of it is showing.
pub fn table_note(board: Board) -> Text? {
  if not board.field.any(row => row.drops_seasons()) { return none }
  "{Mark.double_dagger.legend()}. Press his name to see which."
}

pub fn verdict(player: Player, choices: Choices) -> Text {
  span = choices.span.label()
  sentences: List<Text?> = match standing(player, choices) {
    :absent => ["He didn’t play in {span}."]
    :short => [shortfall(player, choices) else "He has nothing to divide by in {span}."]
    :incomplete => [
      "He can’t be ranked, because nobody has his {with_and(missing(player, choices))}.",
      shortfall_without_dropped(player, choices),
    ]
    :qualified(score) => {
      rate = if choices.rate == :total { "" } else { ", which comes to {figure(score, choices)}" }
      record = "He has {working(score, choices)} for {span}{rate}."
      [record, left_out(player, choices), despite_losses(player, choices)]
    }
  }

  sentences.filter_map(sentence => sentence).join(" ")
}

pub fn featuring(player: Player, choices: Choices) -> Text {
  if standing(player, choices) is :qualified(_) { return "Featuring {player.name()}" }
  "Featuring {player.name()}, who isn’t ranked. {verdict(player, choices)}"
}

// The choice of records has no part in why a man is below the minimum, so it has none in his words.
pub proof fn a_shortfall_reads_the_same(player: Player, choices: Choices) {
  spec complete = Choices { ..choices, records: :complete }

  require standing(player, complete) is :short

  claim verdict(player, choices) == verdict(player, complete)
  claim featuring(player, choices) == featuring(player, complete)
}

// As in "4,393 blocks in 1,121 games".
pub fn working(score: Score, choices: Choices) -> Text {
  amount = choices.measure.stat.quantity(score.amount)
  if choices.divisor() is some(divisor) {
    "{amount} in {divisor.quantity(score.per)}"
  } else {
    amount
  }
}

fn shortfall(player: Player, choices: Choices) -> Text? {
  qualifier = try choices.qualifier()
  reached = qualifier.quantity(try player.total(qualifier, choices.span))
  "He has {reached} in {choices.span.label()}, and needs {choices.minimum.amount.with_commas()}."
}

fn left_out(player: Player, choices: Choices) -> Text? {
  dropped = dropped_seasons(player, choices)
  if dropped.is_empty() { return none }
  seasons_are = if dropped.sum(run => run.size()) == 1 { "season is" } else { "seasons are" }
  lost = lost_figures(player, figure_stats(choices), choices.span)
  "His {listed(dropped)} {seasons_are} left out, because nobody has his {with_and(lost)}."
}

fn shortfall_without_dropped(player: Player, choices: Choices) -> Text? {
  (qualifier, dropped) = (try choices.qualifier(), dropped_seasons(player, choices))
  if dropped.is_empty() or reaches_minimum(player, choices) { return none }
  floor = if years_lost(player, qualifier, choices).is_empty() { "" } else { "at least " }
  reached = qualifier.quantity(standings.surviving_sum_less_dropped(player, qualifier, choices))
  "He has {floor}{reached} without {listed(dropped)}, "
    + "and needs {choices.minimum.amount.with_commas()}."
}

fn listed(runs: [Span]) -> Text { with_and(runs.map(run => run.label())) }

// Why a man qualifies, if some of the figures that the minimum counts are lost.
fn despite_losses(player: Player, choices: Choices) -> Text? {
  qualifier = try choices.qualifier()
  lost = years_lost(player, qualifier, choices)
  if lost.is_empty() { return none }
  reached = qualifier.quantity(standings.surviving_sum_less_dropped(player, qualifier, choices))
  "He qualifies with at least {reached}, "
    + "though the record of his {qualifier.noun} for {with_and(lost)} is lost."
}

// The seasons that count, though they lack this figure.
fn years_lost(player: Player, stat: Stat, choices: Choices) -> List<Text> {
  player.lines
    .filter(line => standings.counts(line, choices) and line.figure(stat) is none)
    .map(line => "{line.year}")
}

// The lost figures that keep him off the chart. A minimum that he has met needs no more of them.
fn missing(player: Player, choices: Choices) -> List<Text> {
  needed = if reaches_minimum(player, choices) {
    figure_stats(choices)
  } else {
    Stat.all.filter(stat => choices.relies_on(stat))
  }

  lost_figures(player, needed, choices.span)
}

fn figure_stats(choices: Choices) -> List<Stat> {
  Stat.all.filter(stat => choices.figure_needs(stat))
}

// Each is written as "blocks for 1972".
fn lost_figures(player: Player, needed: [Stat], span: Span) -> List<Text> {
  lines = player.lines.filter(line => span.has(line.year))
  lines.flat_map(line => lacking(line, needed).map(stat => "{stat.noun} for {line.year}"))
}

fn lacking(line: Line, needed: [Stat]) -> List<Stat> {
  needed.filter(stat => line.figure(stat) is none)
}

// One season of a career. It has no score if a figure is missing, or there's nothing to divide by.
pub data Season { key year: Int, score: Score?, note: Text }

pub fn season_by_season(player: Player, choices: Choices) -> List<Season> {
  // A season whose figure is missing is listed, and never with a score, such as zero.
  claim result.size == player.lines.size
  claim every i, line in player.lines {
    result[i].year == line.year
      and if result[i].score is not none {
        line.figures.has(choices.measure.stat)
          and if choices.divisor() is some(stat) { line.figures.has(stat) }
      }
  }

  needed = figure_stats(choices)
  player.lines.map(line => {
    year = line.year
    if lacking(line, needed).first() is some(stat) {
      Season { year, score: none, note: "No record of {stat.noun}" }
    } else if standings.score_of([line], choices) is some(score) {
      Season { year, score, note: working(score, choices) }
    } else {
      Season { year, score: none, note: "Nothing to divide by" }
    }
  })
}
