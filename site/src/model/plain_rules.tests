// A slow, plain model of the rules, written from README.md. It borrows the names of the choices and
// the players' raw lines, and has to share nothing else with the code that it checks.
import ../records/history { Stat }
import ../records/players { Line, Player }
import ../records/seasons { Span }
import ../rules/choices { Choices, Control, Measure, Rate, Records }

pub table was_kept(stat: Stat, year: Int) -> Bool {
  :assists                   | 1961..=1963                => false
  :rebounds                  | 1951..=1955                => false
  :blocks                    | 1951..=1967                => false
  :steals                    | 1951..=1969 or 1982..=1983 => false
  :minutes                   | 1951..=1973                => false
  :turnovers                 | 1951..=1978                => false
  :threes or :three_attempts | 1951..=1986                => false
  _                          | _                          => true
}

pub data Needs {
  counted: Stat,
  attempts: Stat?,
  divisor: Stat?,
  qualifier: Stat?,
  unit: Text,
  least: Int,
}

pub fn needs_of(choices: Choices) -> Needs {
  measure = choices.measure.name
  attempts = Stat.from_name("{measure.first_bytes(measure.size - 1)}_attempts")
  (unit, least) = choices.minimum.name.cut('_')
  Needs {
    counted: Stat.from_name(measure) else panic("each measure is a statistic"),
    attempts,
    divisor: match choices.rate {
      :total => none
      :per_game => :games
      :per_36 => :minutes
      :percentage => attempts
    },
    qualifier: if unit == "attempts" { attempts } else { Stat.from_name(unit) },
    unit,
    least: least?.to_int() else 0,
  }
}

pub fn Needs.can_count(self, year: Int) -> Bool {
  was_kept(@counted, year) and was_kept(@divisor else @counted, year)
}

pub data Career {
  name: Text,
  club: Text,
  first: Int,
  last: Int,
  amount: Int,
  per: Int,
  has_dagger: Bool,
  // Every season that he played, inside the span or not.
  played: List<Int>,
  dropped: List<Int>,
}

// Those who qualify are in the league's order.
pub data Field {
  qualified: List<Career> = [],
  unranked: List<Text> = [],
  totals_below_minimum: List<Int> = [],
}

fn add_up(lines: [Line], stat: Stat, span: Span) -> Int? {
  var sum = 0
  for line in lines {
    if span.first <= line.year <= span.last { sum += try line.figures.get(stat) }
  }

  sum
}

// What he's known to have had, whatever was lost.
pub fn surviving(lines: [Line], stat: Stat, span: Span) -> Int {
  var sum = 0
  for line in lines {
    if span.first <= line.year <= span.last and line.figures.get(stat) is some(figure) {
      sum += figure
    }
  }

  sum
}

// Whether those of his seasons that have both figures come to as much as the leader's.
pub fn keeps_up_with(leader: Career, player: Player, choices: Choices) -> Bool {
  needs = needs_of(choices)
  whole = player.lines.filter(
    line => line.figures.has(needs.counted) and line.figures.has(needs.divisor else needs.counted)
  )
  per = if needs.divisor is some(stat) { surviving(whole, stat, choices.span) } else { 1 }
  per > 0 and surviving(whole, needs.counted, choices.span) * leader.per >= leader.amount * per
}

pub fn field_of(league: [Player], choices: Choices) -> Field {
  (needs, span) = (needs_of(choices), choices.span)
  var field = Field {}
  for player in league {
    years = player.lines.map(line => line.year).filter(year => span.first <= year <= span.last)
    if years.is_empty() { continue }
    reached = if needs.qualifier is some(stat) { add_up(player.lines, stat, span) } else { some(0) }
    if reached is some(count) and count < needs.least {
      field.totals_below_minimum.push(surviving(player.lines, needs.counted, span))
      continue
    }

    name = "{player.given_name} {player.surname}"
    dropped = player.lines
      .filter(line => choices.records == :surviving and years.has(line.year))
      .filter(
        line => not line.figures.has(needs.counted)
          or not line.figures.has(needs.divisor else needs.counted)
      )
      .map(line => Int(line.year))
    rest = player.lines.filter(line => not dropped.has(line.year))
    divisor = if needs.divisor is some(stat) { add_up(rest, stat, span) } else { some(1) }
    has_met_it = needs.qualifier is not some(stat) or surviving(rest, stat, span) >= needs.least
    (true, some(amount), some(per)) = (
      has_met_it,
      add_up(rest, needs.counted, span),
      divisor,
    ) else {
      field.unranked.push(name)
      continue
    }

    // He has no figure, but a dropped season might have given him one.
    if per == 0 and dropped.size > 0 { field.unranked.push(name) }
    if per == 0 { continue }
    has_dagger =
      player.lines.any(line => not years.has(line.year) and not needs.can_count(line.year))
    (first, last) = (years[0], years[years.size - 1])
    played = player.lines.map(line => Int(line.year))
    field.qualified.push(Career {
      name,
      club: player.club,
      first,
      last,
      amount,
      per,
      has_dagger,
      played,
      dropped,
    })
  }

  field
}

pub fn crosses_a_gap(choices: Choices) -> Bool {
  (first, last) = (choices.span.first, choices.span.last)
  (choices.measure == :assists and first <= 1960 and last >= 1964)
    or (choices.measure == :steals and first <= 1981 and last >= 1984)
}

fn clashing(choices: Choices) -> List<Control> {
  needs = needs_of(choices)
  var faults = List<Control>()
  for year in [choices.span.first, choices.span.last] {
    if not was_kept(needs.counted, year) { faults.extend([:seasons, :measure]) }

    // A gap in the attempts is the measure's fault alone, since another kind of shot would have
    // them.
    if was_kept(:minutes, year) { continue }
    if needs.divisor == :minutes { faults.extend([:seasons, :rate]) }
    if needs.qualifier == :minutes { faults.extend([:seasons, :minimum]) }
  }

  if choices.records == :complete and crosses_a_gap(choices) {
    faults.extend([:measure, :seasons, :records])
  }

  if choices.records == :surviving and choices.rate == :total { faults.extend([:rate, :records]) }
  if choices.rate != :total and needs.divisor is none { faults.extend([:measure, :rate]) }
  if needs.least > 0 and needs.qualifier is none { faults.extend([:measure, :minimum]) }
  if choices.rate != :total and needs.least == 0 { faults.extend([:rate, :minimum]) }
  if choices.rate == :percentage and needs.unit != "attempts" { faults.extend([:rate, :minimum]) }
  Control.all.filter(control => faults.has(control))
}

fn is_sound(league: [Player], choices: Choices) -> Bool {
  clashing(choices).is_empty() and field_of(league, choices).qualified.size >= 5
}

// Each choice that has a part in a fault. A sound chart has none.
pub fn at_fault(league: [Player], choices: Choices) -> List<Control> {
  if not clashing(choices).is_empty() { return clashing(choices) }
  if is_sound(league, choices) { return [] }
  widest = Span { first: if choices.measure == :threes { 1987 } else { 1951 }, last: 2026 }
  is_hopeless = needs_of(choices).unit == "attempts"
    and field_of(league, Choices { ..choices, span: widest }).qualified.size < 5
  if is_hopeless { return [:measure, :minimum] }
  can_ask_less = choices.rate != :percentage
    or field_of(league, Choices { ..choices, minimum: :attempts_100 }).qualified.size >= 5
  Control.all.filter(control => match control {
    :measure => not can_ask_less
      or Measure.all.any(measure => is_sound(league, Choices { ..choices, measure }))
    :rate => Rate.all.any(rate => is_sound(league, Choices { ..choices, rate }))
    :records => Records.all.any(records => is_sound(league, Choices { ..choices, records }))
    else => true
  })
}
