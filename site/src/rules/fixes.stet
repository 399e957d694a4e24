// Finds the smallest change that would free a blocked option.
import ../records/players { Player }
import ../records/seasons { Span, first_year, last_year }
import ./choices { Choices, Control, Measure, Minimum, Pick, Rate, Records }
import ./conflicts { is_allowed, mismatches }

// Each of these is more than everything after it can add up to.
const per_choice = 10_000
const new_subject = 1_000
const per_step = 2
const other_records = 1

spec fn choices_touched(from: Choices, to: Choices) -> Int {
  Control.all.count(control => from.picked(control) != to.picked(control))
}

spec fn steps_taken(from: Choices, to: Choices) -> Int {
  (from.span.first - to.span.first).abs()
    + (from.span.last - to.span.last).abs()
    + (Int(from.measure) - Int(to.measure)).abs()
    + (Int(from.rate) - Int(to.rate)).abs()
    + (from.minimum.level - to.minimum.level).abs()
    + (if from.minimum.unit == to.minimum.unit { 0 } else { 1 })
    + (if from.records == to.records { 0 } else { 1 })
}

// A change is smaller if it touches fewer choices. After that, it's smaller if it keeps the
// measure, since that's what the story is about. After that, it's smaller if it takes fewer steps.
// If all of those are equal, the one that leaves the records alone comes first.
spec fn is_smaller(from: Choices, one: Choices, other: Choices) -> Bool {
  if choices_touched(from, one) != choices_touched(from, other) {
    choices_touched(from, one) < choices_touched(from, other)
  } else if (one.measure == from.measure) != (other.measure == from.measure) {
    one.measure == from.measure
  } else if steps_taken(from, one) != steps_taken(from, other) {
    steps_taken(from, one) < steps_taken(from, other)
  } else {
    one.records == from.records and other.records != from.records
  }
}

pub proof fn sizes_are_in_that_order(from: Choices, one: Choices, other: Choices) {
  claim (size_of_change(from, one) < size_of_change(from, other)) == is_smaller(from, one, other)
}

pub fn size_of_change(from: Choices, to: Choices) -> Int {
  claim result / per_choice == choices_touched(from, to)

  measure_steps = (Int(from.measure) - Int(to.measure)).abs()
  rate_steps = (Int(from.rate) - Int(to.rate)).abs()
  weigh(measure_steps)
    + weigh(rate_steps)
    + weigh(minimum_steps(from.minimum, to.minimum))
    + weigh(from.span.distance(to.span))
    + (if measure_steps > 0 { new_subject } else { 0 })
    + (if from.records == to.records { 0 } else { weigh(1) + other_records })
}

fn weigh(steps: Int) -> Int {
  if steps == 0 { 0 } else { per_choice + per_step * steps }
}

fn minimum_steps(from: Minimum, to: Minimum) -> Int {
  (from.level - to.level).abs() + (if from.unit == to.unit { 0 } else { 1 })
}

// The closest span that works with the other four choices as they are.
pub fn nearest_span(league: [Player], wanted: Choices) -> Span? {
  claim if result is some(span) { is_allowed(league, Choices { ..wanted, span }) }
  claim every span: Span {
    if is_allowed(league, Choices { ..wanted, span }) {
      result is some(nearest) and wanted.span.distance(nearest) <= wanted.span.distance(span)
    }
  }

  for distance in 0..=2 * (last_year - first_year) {
    invariant every span: Span {
      if wanted.span.distance(span) < distance {
        not is_allowed(league, Choices { ..wanted, span })
      }
    }

    if span_at(distance, league, wanted) is some(span) { return span }
  }

  none
}

fn span_at(distance: Int, league: [Player], wanted: Choices) -> Span? {
  claim if result is some(span) {
    wanted.span.distance(span) == distance and is_allowed(league, Choices { ..wanted, span })
  }

  claim if result is none {
    every span: Span {
      if wanted.span.distance(span) == distance {
        not is_allowed(league, Choices { ..wanted, span })
      }
    }
  }

  for first in first_year..=last_year {
    invariant every span: Span {
      if span.first < first and wanted.span.distance(span) == distance {
        not is_allowed(league, Choices { ..wanted, span })
      }
    }

    rest = distance - (first - wanted.span.first).abs()
    if rest < 0 { continue }
    if allowed_span(first, wanted.span.last + rest, league, wanted) is some(span) { return span }
    if allowed_span(first, wanted.span.last - rest, league, wanted) is some(span) { return span }
  }

  none
}

fn allowed_span(first: Int, last: Int, league: [Player], wanted: Choices) -> Span? {
  span = try Span.between(first, last)
  if is_allowed(league, Choices { ..wanted, span }) { span } else { none }
}

// The choices closest to the current ones that include the pick and that the records support.
pub fn smallest_fix(league: [Player], current: Choices, pick: Pick) -> Choices? {
  claim if result is some(fix) { fix.has(pick) and is_allowed(league, fix) }
  claim every other: Choices {
    if other.has(pick) and is_allowed(league, other) {
      is_as_close(result, other, current.after(pick))
    }
  }

  wanted = current.after(pick)

  trials = every_mix(wanted.span)

  // Starting from a good answer lets the loop pass over most of the others unexamined.
  var best = closer(none, wanted, league, wanted, pick)
  for done, trial in trials {
    // The best so far is a real fix, and none among the mixes that are done is closer.
    invariant if best is some(fix) { fix.has(pick) and is_allowed(league, fix) }
    invariant every other: Choices {
      if mix_number(other) < done and other.has(pick) and is_allowed(league, other) {
        is_as_close(best, other, wanted)
      }
    }

    best = closer(best, trial, league, wanted, pick)
  }

  best
}

// This says the same without the code's own measure of a change.
pub proof fn no_fix_is_smaller(league: [Player], current: Choices, pick: Pick, other: Choices) {
  require other.has(pick) and is_allowed(league, other)
  claim smallest_fix(league, current, pick) is some(fix)
    and not is_smaller(current.after(pick), other, fix)

  if smallest_fix(league, current, pick) is some(fix) {
    sizes_are_in_that_order(current.after(pick), other, fix)
  }
}

// Every mix of a measure, a rate, a minimum and records, in the order of `mix_number`.
fn every_mix(span: Span) -> List<Choices> {
  (rates, minimums, kinds) = (Rate.all.size, Minimum.all.size, Records.all.size)
  List.filled_by(Measure.all.size * rates * minimums * kinds, number => Choices {
    measure: Measure.all[number / kinds / minimums / rates],
    span,
    rate: Rate.all[number / kinds / minimums % rates],
    minimum: Minimum.all[number / kinds % minimums],
    records: Records.all[number % kinds],
  })
}

spec fn mix_number(choices: Choices) -> Int {
  by_rate = Int(choices.measure) * Rate.all.size + Int(choices.rate)
  by_minimum = by_rate * Minimum.all.size + Int(choices.minimum)
  by_minimum * Records.all.size + Int(choices.records)
}

fn is_as_close(best: Choices?, other: Choices, wanted: Choices) -> Bool {
  best is some(fix) and size_of_change(wanted, fix) <= size_of_change(wanted, other)
}

// Tries one mix over every span, and returns whichever is closer of that and the best so far.
fn closer(
  best: Choices?,
  trial: Choices,
  league: [Player],
  wanted: Choices,
  pick: Pick,
) -> Choices? {
  proved require trial.span == wanted.span and wanted.has(pick)
  claim result == best or (result is some(fix) and fix.has(pick) and is_allowed(league, fix))
  claim if best is some(earlier) { is_as_close(result, earlier, wanted) }
  claim every other: Choices {
    if other == Choices { ..trial, span: other.span }
        and other.has(pick)
        and is_allowed(league, other) {
      is_as_close(result, other, wanted)
    }
  }

  if not trial.has(pick) or not mismatches(trial).is_empty() or is_as_close(best, trial, wanted) {
    return best
  }

  if pick is :seasons(_) {
    return if is_allowed(league, trial) { trial } else { best }
  }

  found = Choices { ..trial, span: nearest_span(league, trial) else return best }
  if is_as_close(best, found, wanted) { best } else { found }
}
