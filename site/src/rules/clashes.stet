// What the records can support, said plainly for each pair of choices. Only claims use this, and it
// calls none of the code in conflicts.stet, which is proved against it.
import ../records/history { Stat }
import ../records/seasons { Span, Year }
import ./choices { Choices, Control }

spec fn misses_a_season(stat: Stat, span: Span) -> Bool {
  any year: Year { span.has(year) and not history.is_recorded(stat, year) }
}

spec fn rules_out(choices: Choices, one: Control, other: Control) -> Bool {
  is_shot = choices.measure is :threes | :field_goals | :free_throws
  unit = choices.minimum.unit
  match (one, other) {
    (:seasons, :measure) => misses_a_season(choices.measure.stat, choices.span)
    (:seasons, :rate) => choices.rate == :per_36 and misses_a_season(:minutes, choices.span)
    (:seasons, :minimum) => unit == :minutes and misses_a_season(:minutes, choices.span)
    (:measure, :rate) => choices.rate == :percentage and not is_shot
    (:measure, :minimum) => unit == :attempts and not is_shot
    (:rate, :minimum) => match choices.rate {
      :total => false
      :per_game | :per_36 => choices.minimum == :anyone
      :percentage => unit != :attempts
    }
    else => false
  }
}

pub spec fn clash(choices: Choices, one: Control, other: Control) -> Bool {
  rules_out(choices, one, other) or rules_out(choices, other, one)
}

pub spec fn has_clash(choices: Choices) -> Bool {
  any one: Control {
    any other: Control { clash(choices, one, other) }
  }
}
