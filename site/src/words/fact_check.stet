// The working behind a chart: where every player stands, and why.
import ../records/history { Stat }
import ../records/players { Line, Player }
import ../records/seasons { Span }
import ../rules/choices { Choices }
import ../rules/standings { Score, standing }
import ./figures { figure }
import ./reasons { with_and }

pub fn verdict(player: Player, choices: Choices) -> Text {
  span = choices.span.label()
  match standing(player, choices) {
    :absent => "He didn’t play in {span}."
    :short => shortfall(player, choices) else "He has nothing to divide by in {span}."
    :incomplete =>
      "He can’t be ranked, because nobody has his {with_and(missing(player, choices))}."
    :qualified(score) => {
      rate = if choices.rate == :total { "" } else { ", which comes to {figure(score, choices)}" }
      record = "He has {working(score, choices)} for {span}{rate}."
      if despite_losses(player, choices) is some(why) { "{record} {why}" } else { record }
    }
  }
}

// As in "4,393 blocks in 1,121 games".
pub fn working(score: Score, choices: Choices) -> Text {
  amount = choices.measure.stat.quantity(score.amount)
  if choices.divisor() is some(divisor) {
    "{amount} in {divisor.quantity(score.per)}"
  } else {
    amount
  }
}

fn shortfall(player: Player, choices: Choices) -> Text? {
  qualifier = try choices.qualifier()
  reached = qualifier.quantity(try player.total(qualifier, choices.span))
  "He has {reached} in {choices.span.label()}, and needs {choices.minimum.amount.with_commas()}."
}

// Why a man qualifies, if some of the figures that the minimum counts are lost.
fn despite_losses(player: Player, choices: Choices) -> Text? {
  qualifier = try choices.qualifier()
  lost = player.lines.filter(line => choices.span.has(line.year) and line.figure(qualifier) is none)
  if lost.is_empty() { return none }
  years = with_and(lost.map(line => "{line.year}"))
  "He qualifies with at least {qualifier.quantity(player.at_least(qualifier, choices.span))}, "
    + "though the record of his {qualifier.noun} for {years} is lost."
}

// The lost figures that keep him off the chart. A minimum that he has met needs no more of them.
fn missing(player: Player, choices: Choices) -> List<Text> {
  has_met_it = choices.qualifier() is some(qualifier)
    and player.at_least(qualifier, choices.span) >= choices.minimum.amount
  unsettled = if has_met_it { Choices { ..choices, minimum: :anyone } } else { choices }
  lines = player.lines.filter(line => choices.span.has(line.year))
  lines.flat_map(line => lacking(line, unsettled).map(stat => "{stat.noun} for {line.year}"))
}

fn lacking(line: Line, choices: Choices) -> List<Stat> {
  Stat.all.filter(stat => choices.relies_on(stat) and line.figure(stat) is none)
}

// One season of a career. It has no score if a figure is missing, or there's nothing to divide by.
pub data Season { key year: Int, score: Score?, note: Text }

pub fn season_by_season(player: Player, choices: Choices) -> List<Season> {
  // A season whose figure is missing is listed, and never with a score, such as zero.
  claim result.size == player.lines.size
  claim every i, line in player.lines {
    result[i].year == line.year
      and if result[i].score is not none {
        line.figures.has(choices.measure.stat)
          and if choices.divisor() is some(stat) { line.figures.has(stat) }
      }
  }

  player.lines.map(line => {
    year = line.year
    alone = Choices { ..choices, span: Span { first: year, last: year }, minimum: :anyone }
    match standing(player, alone) {
      :qualified(score) => Season { year, score, note: working(score, alone) }
      :incomplete => Season {
        year,
        score: none,
        note: "No record of {lacking(line, alone)[0].noun}",
      }
      :short | :absent => Season { year, score: none, note: "Nothing to divide by" }
    }
  })
}
