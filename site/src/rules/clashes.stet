// What the records can support, said plainly. Only claims use this, and it calls none of the code
// in conflicts.stet, which is proved against it.
import ../records/history { Stat }
import ../records/seasons { Span, Year }
import ./choices { Choices, Control }

spec fn misses_an_end(stat: Stat, span: Span) -> Bool {
  not history.is_recorded(stat, span.first) or not history.is_recorded(stat, span.last)
}

// The only clash of three choices, which are the measure, the seasons and the records.
pub spec fn crosses_on_complete_records(choices: Choices) -> Bool {
  (first, last) = (choices.span.first, choices.span.last)
  crosses_fire = choices.measure == :assists and first < 1961 and last > 1963
  crosses_strike = choices.measure == :steals and first < 1982 and last > 1983
  choices.records == :complete and (crosses_fire or crosses_strike)
}

spec fn rules_out(choices: Choices, one: Control, other: Control) -> Bool {
  is_shot = choices.measure is :threes | :field_goals | :free_throws
  unit = choices.minimum.unit
  match (one, other) {
    (:seasons, :measure) => misses_an_end(choices.measure.stat, choices.span)
    (:seasons, :rate) => choices.rate == :per_36 and misses_an_end(:minutes, choices.span)
    (:seasons, :minimum) => unit == :minutes and misses_an_end(:minutes, choices.span)
    (:measure, :rate) => choices.rate == :percentage and not is_shot
    (:measure, :minimum) => unit == :attempts and not is_shot
    (:rate, :minimum) => match choices.rate {
      :total => false
      :per_game | :per_36 => choices.minimum == :anyone
      :percentage => unit != :attempts
    }
    (:rate, :records) => choices.rate == :total and choices.records == :surviving
    else => false
  }
}

pub spec fn clash_as_a_pair(choices: Choices, one: Control, other: Control) -> Bool {
  rules_out(choices, one, other) or rules_out(choices, other, one)
}

pub spec fn clash(choices: Choices, one: Control, other: Control) -> Bool {
  clash_as_a_pair(choices, one, other)
    or (crosses_on_complete_records(choices)
      and one != other
      and one is :measure | :seasons | :records
      and other is :measure | :seasons | :records)
}

pub spec fn has_clash(choices: Choices) -> Bool {
  any one: Control {
    any other: Control { clash(choices, one, other) }
  }
}
