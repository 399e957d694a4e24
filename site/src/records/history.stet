// What the Meridian Basketball League wrote down, and when it didn't.
import ./seasons { Span, Year }

pub table Stat        | noun: Str {
  games               | "games"
  minutes             | "minutes"
  points              | "points"
  rebounds            | "rebounds"
  assists             | "assists"
  blocks              | "blocks"
  steals              | "steals"
  turnovers           | "turnovers"
  field_goals         | "field goals"
  field_goal_attempts | "field-goal attempts"
  free_throws         | "free throws"
  free_throw_attempts | "free-throw attempts"
  threes              | "three-pointers"
  three_attempts      | "three-point attempts"
}

// As in "1 block" or "1,200 blocks".
pub fn Stat.quantity(self, count: Int) -> Text {
  if count == 1 { "1 {@noun.first_bytes(@noun.size - 1)}" } else { "{count.with_commas()} {@noun}" }
}

pub type Cause = not_yet_counted | no_line | fire | strike

// Seasons in which nobody has a figure for this statistic.
pub data Gap { stat: Stat, span: Span, cause: Cause }

pub const gaps: List<Gap> = [
  Gap { stat: :rebounds, span: Span { first: 1951, last: 1955 }, cause: :not_yet_counted },
  Gap { stat: :assists, span: Span { first: 1961, last: 1963 }, cause: :fire },
  Gap { stat: :blocks, span: Span { first: 1951, last: 1967 }, cause: :not_yet_counted },
  Gap { stat: :steals, span: Span { first: 1951, last: 1969 }, cause: :not_yet_counted },
  Gap { stat: :steals, span: Span { first: 1982, last: 1983 }, cause: :strike },
  Gap { stat: :minutes, span: Span { first: 1951, last: 1973 }, cause: :not_yet_counted },
  Gap { stat: :turnovers, span: Span { first: 1951, last: 1978 }, cause: :not_yet_counted },
  Gap { stat: :threes, span: Span { first: 1951, last: 1986 }, cause: :no_line },
  Gap { stat: :three_attempts, span: Span { first: 1951, last: 1986 }, cause: :no_line },
]

// A page that's missing from one club's scorebook, in a season when the league kept that statistic.
pub data LostPage { club: Text, year: Year, stat: Stat }

pub const lost_pages: List<LostPage> = [
  LostPage { club: "Pilots", year: 1958, stat: :rebounds },
  LostPage { club: "Foundrymen", year: 1972, stat: :blocks },
  LostPage { club: "Comets", year: 1984, stat: :minutes },
]

pub fn is_recorded(stat: Stat, year: Year) -> Bool {
  not gaps.any(gap => gap.stat == stat and gap.span.has(year))
}

pub fn is_recorded_throughout(stat: Stat, span: Span) -> Bool {
  claim result == every year: Year {
    if span.has(year) { is_recorded(stat, year) }
  }

  not gaps.any(gap => gap.stat == stat and gap.span.overlaps(span))
}

pub fn gaps_in(stat: Stat, span: Span) -> List<Gap> {
  gaps.filter(gap => gap.stat == stat and gap.span.overlaps(span))
}

pub fn gaps_at_ends(stat: Stat, span: Span) -> List<Gap> {
  gaps.filter(gap => gap.stat == stat and (gap.span.has(span.first) or gap.span.has(span.last)))
}

// The gaps that have seasons of the span on both sides.
pub fn gaps_crossed(stat: Stat, span: Span) -> List<Gap> {
  gaps.filter(gap => gap.stat == stat and span.first < gap.span.first and gap.span.last < span.last)
}

pub fn Gap.explanation(self) -> Text {
  match @cause {
    :not_yet_counted => "The league didn’t count {@stat.noun} until {@span.last + 1}."
    :no_line => "There was no three-point line until {@span.last + 1}."
    :fire => "The {@stat.noun} for {@span.label()} were lost in a fire at the league office."
    :strike => "Nobody counted {@stat.noun} in the scorers’ strike of {@span.label()}."
  }
}

pub fn LostPage.explanation(self) -> Text {
  "One club, the {@club}, lost its {@stat.noun} for {@year}."
}

// Gaps that have the same explanation, as three-pointers and their attempts do, share one sentence.
pub fn explain(found: [Gap]) -> Text {
  var sentences = List<Text>()
  for gap in found {
    if not sentences.has(gap.explanation()) { sentences.push(gap.explanation()) }
  }

  sentences.join(" ")
}
