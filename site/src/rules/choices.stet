// The five choices that decide what a chart compares.
import ../records/history { Gap, Stat }
import ../records/seasons { Span, Year }

// Only a kind of shot has attempts.
pub table Measure | label: Str       | stat: Stat   | attempts: Stat? {
  points          | "Points"         | :points      | none
  rebounds        | "Rebounds"       | :rebounds    | none
  assists         | "Assists"        | :assists     | none
  blocks          | "Blocks"         | :blocks      | none
  steals          | "Steals"         | :steals      | none
  turnovers       | "Turnovers"      | :turnovers   | none
  threes          | "Three-pointers" | :threes      | :three_attempts
  field_goals     | "Field goals"    | :field_goals | :field_goal_attempts
  free_throws     | "Free throws"    | :free_throws | :free_throw_attempts
}

pub table Rate | label: Str {
  total        | "Total"
  per_game     | "Per game"
  per_36       | "Per 36 minutes"
  percentage   | "Shooting %"
}

pub type Unit = games | minutes | attempts

// Minimums at the same level ask for careers of about the same length.
pub table Minimum | unit: Unit? | amount: Int | level: Int {
  anyone          | none        | 0           | 0
  games_50        | :games      | 50          | 1
  games_200       | :games      | 200         | 2
  games_400       | :games      | 400         | 3
  games_800       | :games      | 800         | 4
  minutes_1500    | :minutes    | 1_500       | 1
  minutes_6000    | :minutes    | 6_000       | 2
  minutes_12000   | :minutes    | 12_000      | 3
  minutes_25000   | :minutes    | 25_000      | 4
  attempts_100    | :attempts   | 100         | 1
  attempts_500    | :attempts   | 500         | 2
  attempts_2000   | :attempts   | 2_000       | 3
  attempts_5000   | :attempts   | 5_000       | 4
}

pub fn Minimum.label(self) -> Text {
  if @unit is some(unit) { "{@amount.with_commas()} {unit.name}" } else { "No minimum" }
}

// Whether a season with no record leaves a man unranked, or is dropped from his sums.
pub table Records | label: Str {
  complete        | "Complete only"
  surviving       | "What survives"
}

pub data Choices {
  measure: Measure,
  span: Span,
  rate: Rate,
  minimum: Minimum,
  records: Records = :complete,
}

// What the measure is divided by, if anything.
pub fn Choices.divisor(self) -> Stat? {
  match @rate {
    :total => none
    :per_game => :games
    :per_36 => :minutes
    :percentage => @measure.attempts
  }
}

// What the minimum is counted in, if there is one.
pub fn Choices.qualifier(self) -> Stat? {
  match try @minimum.unit {
    :games => :games
    :minutes => :minutes
    :attempts => @measure.attempts
  }
}

// Whether this is the measure, or what it's divided by.
pub fn Choices.figure_needs(self, stat: Stat) -> Bool {
  stat == @measure.stat or @divisor() == stat
}

// Whether the figure or the minimum needs it.
pub fn Choices.relies_on(self, stat: Stat) -> Bool { @figure_needs(stat) or @qualifier() == stat }

// Whether the league kept what it takes to work out this measure at this rate.
pub fn Choices.is_measurable_in(self, year: Year) -> Bool {
  if @divisor() is some(stat) and not history.is_recorded(stat, year) { return false }
  history.is_recorded(@measure.stat, year)
}

pub fn Choices.gaps_crossed(self) -> List<Gap> { history.gaps_crossed(@measure.stat, @span) }

pub type Control = measure | seasons | rate | minimum | records

// One option of one control.
pub type Pick = measure(Measure) | seasons(Span) | rate(Rate) | minimum(Minimum) | records(Records)

pub fn Pick.control(self) -> Control {
  match self {
    :measure(_) => :measure
    :seasons(_) => :seasons
    :rate(_) => :rate
    :minimum(_) => :minimum
    :records(_) => :records
  }
}

pub fn Pick.label(self) -> Text {
  match self {
    :measure(measure) => measure.label
    :seasons(span) => span.label()
    :rate(rate) => rate.label
    :minimum(minimum) => minimum.label()
    :records(records) => records.label
  }
}

pub fn Choices.picked(self, control: Control) -> Pick {
  match control {
    :measure => :measure(@measure)
    :seasons => :seasons(@span)
    :rate => :rate(@rate)
    :minimum => :minimum(@minimum)
    :records => :records(@records)
  }
}

pub fn Choices.has(self, pick: Pick) -> Bool { @picked(pick.control()) == pick }

pub fn Choices.differences(self, other: Choices) -> List<Control> {
  claim every control: Control {
    result.has(control) == (@picked(control) != other.picked(control))
  }

  Control.all.filter(control => @picked(control) != other.picked(control))
}

pub fn Choices.after(self, pick: Pick) -> Choices {
  claim result.has(pick)
  claim every control: Control {
    control == pick.control() or result.picked(control) == @picked(control)
  }

  match pick {
    :measure(measure) => Choices { ..self, measure }
    :seasons(span) => Choices { ..self, span }
    :rate(rate) => Choices { ..self, rate }
    :minimum(minimum) => Choices { ..self, minimum }
    :records(records) => Choices { ..self, records }
  }
}
