// How a score is printed.
import ../rules/choices { Choices, Rate }
import ../rules/standings { Score }

table multiplier(rate: Rate) -> Int {
  :total or :per_game => 1
  :per_36             => 36
  :percentage         => 100
}

fn decimal_places(choices: Choices) -> Int {
  is_large = choices.measure is :points | :rebounds | :assists
  if choices.rate == :percentage or is_large { 1 } else { 2 }
}

// The score times `scale`, to the nearest whole number, with a half rounded up. This works in whole
// numbers, since a float would round 1.005 down.
fn rounded(score: Score, scale: Size) -> Int {
  claim (2 * result - 1) * score.per <= 2 * score.amount * scale < (2 * result + 1) * score.per

  (2 * score.amount * scale + score.per) / (2 * score.per)
}

pub fn figure(score: Score, choices: Choices) -> Text {
  if choices.rate == :total { return score.amount.with_commas() }
  places = decimal_places(choices)
  unit = 10.pow(places)
  units = rounded(score, multiplier(choices.rate) * unit)
  sign = if choices.rate == :percentage { "%" } else { "" }
  "{units / unit}.{(units % unit).zero_pad(places)}{sign}"
}

// What the figures are, as in "Blocks per game".
pub fn title(choices: Choices) -> Text {
  measure = choices.measure
  match choices.rate {
    :total => "Total {measure.stat.noun}"
    :per_game => "{measure.label} per game"
    :per_36 => "{measure.label} per 36 minutes"
    :percentage => "Percentage of {measure.stat.noun} made"
  }
}
