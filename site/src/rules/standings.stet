// Whether one player belongs in a comparison, and with what figure.
import ../records/history { Stat }
import ../records/players { Count, Line, Player }
import ../records/seasons { Span, Year }
import ./choices { Choices }

pub type Divisor = Int where it >= 1

// A figure is kept as a fraction, so that rounding never decides an order.
pub data Score { amount: Count, per: Divisor }

pub fn Score.beats(self, other: Score) -> Bool {
  claim result == (@amount * other.per > other.amount * @per)

  i128(@amount) * other.per > i128(other.amount) * @per
}

pub spec fn Score.is_level_with(self, other: Score) -> Bool {
  @amount * other.per == other.amount * @per
}

pub proof fn nobody_slips_between(high: Score, other: Score, low: Score) {
  claim if high.beats(low) { high.beats(other) or other.beats(low) }
}

// These two are only for drawing. A bar starts at zero, so that lengths compare as the figures do.
pub fn Score.value(self) -> F64 { F64(@amount) / F64(@per) }

pub fn Score.share_of(self, best: Score) -> F64 {
  if best.amount == 0 { 0.0 } else { @value() / best.value() }
}

pub type Standing =
  | absent      // He didn't play in the span.
  | short       // He missed the minimum, or has nothing to divide by.
  | incomplete  // A lost figure leaves his score unknown, or whether he met the minimum.
  | qualified(Score)

spec fn summed(player: Player, stat: Stat, span: Span) -> Int {
  player.lines.sum(line => line.share(stat, span))
}

// A total has no divisor, and never drops a season.
spec fn is_dropped(line: Line, choices: Choices) -> Bool {
  choices.records == :surviving
    and choices.span.first <= line.year <= choices.span.last
    and choices.divisor() is some(stat)
    and not (line.figures.has(choices.measure.stat) and line.figures.has(stat))
}

spec fn has_dropped(player: Player, choices: Choices) -> Bool {
  any line in player.lines { is_dropped(line, choices) }
}

spec fn summed_without_dropped(player: Player, stat: Stat, choices: Choices) -> Int {
  player.lines.sum(line => if is_dropped(line, choices) {
    0
  } else {
    line.share(stat, choices.span)
  })
}

// Whether he has every figure for the measure, and for whatever it's divided by.
spec fn is_complete(player: Player, choices: Choices) -> Bool {
  player.has_all(choices.measure.stat, choices.span)
    and if choices.divisor() is some(stat) { player.has_all(stat, choices.span) }
}

// Whether he has dropped a season, and the others leave him something to divide by.
spec fn has_remainder(player: Player, choices: Choices) -> Bool {
  has_dropped(player, choices)
    and choices.divisor() is some(stat)
    and summed_without_dropped(player, stat, choices) >= 1
}

// Whether the surviving figures of the seasons that he hasn't dropped reach the minimum.
spec fn meets_minimum(player: Player, choices: Choices) -> Bool {
  if choices.qualifier() is some(stat) {
    summed_without_dropped(player, stat, choices) >= choices.minimum.amount
  }
}

// Whether his figures are all there, and are known to come to less than `least`.
spec fn is_under(player: Player, needed: Stat?, span: Span, least: Int) -> Bool {
  needed is some(stat) and player.has_all(stat, span) and summed(player, stat, span) < least
}

pub fn standing(player: Player, choices: Choices) -> Standing {
  spec played = player.played_in(choices.span)
  spec misses_minimum = is_under(player, choices.qualifier(), choices.span, choices.minimum.amount)
  spec falls_short = misses_minimum or is_under(player, choices.divisor(), choices.span, 1)
  spec has_figure = is_complete(player, choices) or has_remainder(player, choices)
  spec can_be_placed = has_figure and meets_minimum(player, choices)
  claim (result is :absent) == not played

  // A missing figure neither qualifies him nor counts against him.
  claim (result is :qualified(_)) == (played and can_be_placed and not falls_short)
  claim if result is :short { falls_short }

  // The footnote names him for a missing figure, unless he's known to miss the minimum anyway.
  claim (result is :incomplete) == (not can_be_placed and not misses_minimum)

  // A rate is one sum over another, and not an average of the seasons' own rates.
  claim if result is :qualified(score) {
    score.amount == summed_without_dropped(player, choices.measure.stat, choices)
      and score.per
        == if choices.divisor() is some(stat) {
          summed_without_dropped(player, stat, choices)
        } else {
          1
        }
  }

  whole = on_every_season(player, choices)
  if whole is :incomplete and on_what_survives(player, choices) is some(score) {
    :qualified(score)
  } else {
    whole
  }
}

fn on_every_season(player: Player, choices: Choices) -> Standing {
  span = choices.span
  if not player.played_in(span) { return :absent }
  if choices.qualifier() is some(qualifier) {
    match player.total(qualifier, span) {
      some(reached) => if reached < choices.minimum.amount { return :short }
      // Whatever was lost could only add to what survives.
      none => if player.surviving_sum(qualifier, span) < choices.minimum.amount {
        return :incomplete
      }
    }
  }

  amount = player.total(choices.measure.stat, span) else return :incomplete
  divisor = choices.divisor() else return :qualified(Score { amount, per: 1 })
  per = player.total(divisor, span) else return :incomplete
  if per == 0 { :short } else { :qualified(Score { amount, per }) }
}

// His score without his dropped seasons, if the choices allow that and the others qualify him.
fn on_what_survives(player: Player, choices: Choices) -> Score? {
  if choices.records == :complete or choices.divisor() is none { return none }
  if reaches_minimum(player, choices) { score_on_record(player, choices) } else { none }
}

// His score in the seasons that have the measure and what it's divided by, whatever the minimum
// and the choice of records. For a total that's only a floor, and is never ranked.
pub fn score_on_record(player: Player, choices: Choices) -> Score? {
  spec surviving = Choices { ..choices, records: :surviving }
  spec amount = summed_without_dropped(player, choices.measure.stat, surviving)
  spec per = if choices.divisor() is some(stat) {
    summed_without_dropped(player, stat, surviving)
  } else {
    1
  }

  claim if result is some(score) { score.amount == amount and score.per == per } else { per < 1 }

  whole = player.lines.filter(line => choices.span.has(line.year) and is_whole(line, choices))
  score_of(whole, choices)
}

// The score of these seasons together, or none if they have nothing to divide by.
pub fn score_of(lines: [Line], choices: Choices) -> Score? {
  proved require lines.all(line => is_whole(line, choices))

  amount = lines.sum(line => line.figures[choices.measure.stat])
  divisor = choices.divisor() else return Score { amount, per: 1 }
  Score { amount, per: try Divisor.of(lines.sum(line => line.figures[divisor])) }
}

// Whether a season has the measure, and whatever it's divided by.
fn is_whole(line: Line, choices: Choices) -> Bool {
  if choices.divisor() is some(stat) and line.figure(stat) is none { return false }
  line.figure(choices.measure.stat) is not none
}

pub fn reaches_minimum(player: Player, choices: Choices) -> Bool {
  qualifier = choices.qualifier() else return true
  surviving_sum_less_dropped(player, qualifier, choices) >= choices.minimum.amount
}

// The same as `Player.surviving_sum`, but without any seasons that these choices drop.
pub fn surviving_sum_less_dropped(player: Player, stat: Stat, choices: Choices) -> Int {
  claim result == summed_without_dropped(player, stat, choices)

  player.lines.sum(line => if counts(line, choices) { line.figure(stat) else 0 } else { 0 })
}

pub fn dropped_seasons(player: Player, choices: Choices) -> List<Span> {
  claim are_his_dropped_seasons(result, player, choices)

  years = player.lines.filter(line => drops(line, choices)).map(line => line.year)
  prove years.is_empty() != has_dropped(player, choices)
  seasons.runs(years)
}

pub spec fn are_his_dropped_seasons(runs: [Span], player: Player, choices: Choices) -> Bool {
  runs.is_empty() != has_dropped(player, choices) and every year: Year {
    (any run in runs { run.has(year) })
      == any line in player.lines { line.year == year and is_dropped(line, choices) }
  }
}

pub fn counts(line: Line, choices: Choices) -> Bool {
  choices.span.has(line.year) and not drops(line, choices)
}

fn drops(line: Line, choices: Choices) -> Bool {
  if choices.records == :complete or not choices.span.has(line.year) { return false }
  choices.divisor() is not none and not is_whole(line, choices)
}

// Whether his seasons that have the measure, and what it's divided by, come to as much as `best`.
pub spec fn is_as_good_on_record(player: Player, choices: Choices, best: Score) -> Bool {
  surviving = Choices { ..choices, records: :surviving }
  amount = summed_without_dropped(player, choices.measure.stat, surviving)
  per = if choices.divisor() is some(stat) {
    summed_without_dropped(player, stat, surviving)
  } else {
    1
  }

  per >= 1 and amount * best.per >= best.amount * per
}

// Whether `found` is the same career, with any of its lost figures filled in, at any values.
spec fn fills_in(found: Player, player: Player) -> Bool {
  found.lines.size == player.lines.size and every i, line in player.lines {
    found.lines[i].year == line.year and every stat: Stat {
      if line.figures.has(stat) { found.lines[i].figures.get(stat) == line.figures.get(stat) }
    }
  }
}

proof fn found_figures_only_add(player: Player, found: Player, stat: Stat, span: Span) {
  require fills_in(found, player)
  claim summed(found, stat, span) >= summed(player, stat, span)
  claim if player.has_all(stat, span) {
    found.has_all(stat, span) and summed(found, stat, span) == summed(player, stat, span)
  }
}

// Nobody is ruled out, or ranked with no dropped season, unless it would be just the same whatever
// the lost figures were.
pub proof fn lost_figures_overturn_nothing(player: Player, found: Player, choices: Choices) {
  require fills_in(found, player)
  claim standing(player, choices) is :incomplete
    or (standing(player, choices) is :qualified(_) and has_dropped(player, choices))
    or standing(found, choices) == standing(player, choices)

  span = choices.span
  found_figures_only_add(player, found, choices.measure.stat, span)
  if choices.divisor() is some(stat) { found_figures_only_add(player, found, stat, span) }
  if choices.qualifier() is some(stat) { found_figures_only_add(player, found, stat, span) }
}

// A lost figure never counts against a man. If he qualifies in some of the seasons, nothing lost
// in the others keeps him off the chart, unless his figure itself can't be worked out.
pub proof fn a_minimum_once_met_stays_met(player: Player, choices: Choices, part: Span) {
  require choices.span.has(part.first) and choices.span.has(part.last)
  require standing(player, Choices { ..choices, span: part }) is :qualified(_)
  require player.has_all(choices.measure.stat, choices.span)
  require if choices.divisor() is some(stat) { player.has_all(stat, choices.span) }
  claim standing(player, choices) is :qualified(_)
}

proof fn sums_of_the_rest(player: Player, rest: Player, stat: Stat, choices: Choices) {
  require identical(rest.lines, player.lines.filter(line => not is_dropped(line, choices)))

  spec sum = summed_without_dropped(player, stat, choices)
  claim summed(rest, stat, choices.span) == sum
  claim summed_without_dropped(rest, stat, Choices { ..choices, records: :complete }) == sum
  claim sum <= summed(player, stat, choices.span)
}

// A man is ranked just as "Complete only" would rank him if he had sat out his dropped seasons.
pub proof fn dropped_seasons_add_nothing(
  player: Player,
  rest: Player,
  choices: Choices,
  score: Score,
) {
  require identical(rest.lines, player.lines.filter(line => not is_dropped(line, choices)))
  claim (standing(player, choices) == :qualified(score))
    == (standing(rest, Choices { ..choices, records: :complete }) == :qualified(score))

  sums_of_the_rest(player, rest, choices.measure.stat, choices)
  if choices.divisor() is some(stat) { sums_of_the_rest(player, rest, stat, choices) }
  if choices.qualifier() is some(stat) { sums_of_the_rest(player, rest, stat, choices) }
  prove if has_dropped(player, choices) {
    is_complete(rest, choices) and not is_complete(player, choices)
  }

  prove if not has_dropped(player, choices) { identical(rest.lines, player.lines) }
}

// "What survives" changes nobody's figure, and makes nobody miss the minimum. All that it can do is
// to rank a man who was unranked, and who has a dropped season.
pub proof fn what_survives_only_adds_men(player: Player, choices: Choices) {
  spec before = standing(player, Choices { ..choices, records: :complete })
  spec after = standing(player, choices)
  claim after == before
    or (before is :incomplete and after is :qualified(_) and has_dropped(player, choices))
}
