// Which sets of choices the records can support, and what's wrong with the others.
import ../records/history { Stat }
import ../records/players { Player }
import ../records/seasons { Year, all_time }
import ./choices { Choices, Control, Measure, Pick, Rate, Records }
import ./clashes { clash, clash_as_a_pair, has_clash }
import ./ranking { count_qualified }
import ./standings { standing }

// A list of fewer players than this isn't much of a leaderboard.
pub const smallest_field = 5

// The seasons and the minimum always have a part in a field that's too small.
pub data SmallField {
  qualified: Int,
  unranked: Int = 0,
  blames_measure: Bool = false,
  blames_rate: Bool = false,
  blames_records: Bool = false,
}

pub type Conflict =
  // The control needs a statistic that has a gap at an end of the span.
  | unrecorded(Control, Stat)
  | crosses_gap          // The span crosses a gap in the measure, under "Complete only".
  | not_a_shot(Control)  // The control needs attempts, and the measure has none.
  | rate_without_minimum
  | percentage_without_attempts
  | total_of_what_survives
  | too_few_qualify(SmallField)
  | out_of_reach(Stat)  // Even whole careers have too few of these attempts for the minimum.

// Whether this is one of the choices that disagree.
pub fn Conflict.involves(self, control: Control) -> Bool {
  match self {
    :unrecorded(needy, _) => control == needy or control == :seasons
    :crosses_gap => control is :measure | :seasons | :records
    :not_a_shot(needy) => control == needy or control == :measure
    :rate_without_minimum | :percentage_without_attempts => control is :rate | :minimum
    :total_of_what_survives => control is :rate | :records
    :too_few_qualify(field) => match control {
      :measure => field.blames_measure
      :rate => field.blames_rate
      :records => field.blames_records
      :seasons | :minimum => true
    }
    :out_of_reach(_) => control is :measure | :minimum
  }
}

// The conflicts among the measure, the rate, the minimum and the records, which no span could
// settle.
pub fn mismatches(choices: Choices) -> List<Conflict> {
  is_shot = choices.measure.attempts is not none
  counts_attempts = choices.minimum.unit == :attempts
  var found = List<Conflict>()
  if choices.rate == :percentage {
    if not is_shot { found.push(:not_a_shot(:rate)) }
    if not counts_attempts { found.push(:percentage_without_attempts) }
  } else if choices.rate != :total and choices.minimum == :anyone {
    found.push(:rate_without_minimum)
  }

  if counts_attempts and not is_shot { found.push(:not_a_shot(:minimum)) }
  if choices.rate == :total and choices.records == :surviving {
    found.push(:total_of_what_survives)
  }

  found
}

// "What survives" minds a gap only at an end of the span.
fn has_gap(needed: Stat?, choices: Choices) -> Bool {
  stat = needed else return false
  span = choices.span
  match choices.records {
    :complete => not history.is_recorded_throughout(stat, span)
    :surviving =>
      not (history.is_recorded(stat, span.first) and history.is_recorded(stat, span.last))
  }
}

pub fn is_allowed(league: [Player], choices: Choices) -> Bool {
  // No chart begins or ends in a season that lacks a statistic that it relies on, and only "What
  // survives" can have one in between.
  claim if result {
    every stat: Stat {
      every year: Year {
        if choices.relies_on(stat) and choices.span.has(year) {
          history.is_recorded(stat, year)
            or (choices.records == :surviving and choices.span.first < year < choices.span.last)
        }
      }
    }
  }

  // A total that skipped a season would count it as zero.
  claim if result and choices.rate == :total { choices.records == :complete }

  // A rate always has something to divide by, and one lucky night never qualifies for it.
  claim if result and choices.rate != :total {
    choices.divisor() is not none
      and choices.qualifier() is not none
      and choices.minimum.amount >= 50
  }

  // Nothing is refused without one of these reasons.
  claim result == (not has_clash(choices) and count_qualified(league, choices) >= 5)

  mismatches(choices).is_empty()
    and not has_gap(choices.measure.stat, choices)
    and not has_gap(choices.divisor(), choices)
    and not has_gap(choices.qualifier(), choices)
    and count_qualified(league, choices) >= smallest_field
}

pub fn find(league: [Player], choices: Choices) -> List<Conflict> {
  claim result.is_empty() == is_allowed(league, choices)

  // Whichever control was touched, there's another to name.
  claim every touched: Control {
    result.is_empty() or not blockers(result, touched).is_empty()
  }

  claim if has_clash(choices) { result == clashes_in(choices) }
  claim if not has_clash(choices) and not result.is_empty() {
    result.size == 1 and every control: Control {
      result[0].involves(control) == thins_the_field(control, league, choices)
    }
  }

  // The size of the field means nothing until the rest is sound.
  found = clashes_in(choices)
  if not found.is_empty() { return found }
  qualified = count_qualified(league, choices)
  if qualified >= smallest_field { return [] }
  if out_of_reach(league, choices) is some(attempts) { return [:out_of_reach(attempts)] }

  // Another kind of shot may have more attempts, and another measure or rate fewer lost figures.
  blames_measure = lacks_shooters(league, choices)
    or Measure.all.any(measure => is_allowed(league, Choices { ..choices, measure }))
  blames_rate = Rate.all.any(rate => is_allowed(league, Choices { ..choices, rate }))
  blames_records = Records.all.any(records => is_allowed(league, Choices { ..choices, records }))
  unranked = league.count(player => standing(player, choices) is :incomplete)
  [
    :too_few_qualify(SmallField {
      qualified,
      unranked,
      blames_measure,
      blames_rate,
      blames_records,
    }),
  ]
}

fn clashes_in(choices: Choices) -> List<Conflict> {
  claim result.is_empty() != has_clash(choices)
  claim every control: Control {
    (any conflict in result { conflict.involves(control) })
      == any other: Control { clash(choices, control, other) }
  }

  var found = mismatches(choices)
  if not history.gaps_at_ends(choices.measure.stat, choices.span).is_empty() {
    found.push(:unrecorded(:measure, choices.measure.stat))
  }

  if choices.records == :complete and not choices.gaps_crossed().is_empty() {
    found.push(:crosses_gap)
  }

  // Games were always counted, and attempts go with their shots, which leaves only minutes.
  if has_gap(:minutes, choices) {
    if choices.rate == :per_36 { found.push(:unrecorded(:rate, :minutes)) }
    if choices.minimum.unit == :minutes { found.push(:unrecorded(:minimum, :minutes)) }
  }

  found
}

// Whether too few qualify for a percentage even with the lowest minimum that it can have.
fn lacks_shooters(league: [Player], choices: Choices) -> Bool {
  choices.rate == :percentage
    and count_qualified(league, Choices { ..choices, minimum: :attempts_100 }) < smallest_field
}

// The attempts that the minimum counts, if too few players could reach it in any span.
fn out_of_reach(league: [Player], choices: Choices) -> Stat? {
  claim if result is not none {
    every other: Choices {
      if other.measure == choices.measure and other.minimum == choices.minimum {
        count_qualified(league, other) < 5
      }
    }
  }

  if choices.minimum.unit != :attempts { return none }
  attempts = try choices.measure.attempts
  reach_it =
    league.count(player => player.surviving_sum(attempts, all_time) >= choices.minimum.amount)
  if reach_it < smallest_field { attempts } else { none }
}

// The choices that stand in the way of an option of the `touched` control.
pub fn blockers(found: [Conflict], touched: Control) -> List<Control> {
  claim every control: Control {
    result.has(control)
      == (control != touched and any conflict in found { conflict.involves(control) })
  }

  Control.all.filter(
    control => control != touched and found.any(conflict => conflict.involves(control))
  )
}

pub spec fn is_named(control: Control, league: [Player], current: Choices, pick: Pick) -> Bool {
  blockers(find(league, current.after(pick)), pick.control()).has(control)
}

pub proof fn names_just_what_clashes(
  league: [Player],
  current: Choices,
  pick: Pick,
  control: Control,
) {
  require is_allowed(league, current) and has_clash(current.after(pick))
  claim is_named(control, league, current, pick)
    == clash(current.after(pick), pick.control(), control)

  // She's never sent to change a choice for nothing. No chart has both it and the option, or, if
  // they clash only by crossing a gap, those two and the third choice in that clash.
  spec wanted = current.after(pick)
  claim if is_named(control, league, current, pick) {
    every other: Choices {
      keeps_the_clash = if clash_as_a_pair(wanted, pick.control(), control) {
        other.has(pick) and other.has(current.picked(control))
      } else {
        other == Choices { ..wanted, rate: other.rate, minimum: other.minimum }
      }

      if keeps_the_clash { not is_allowed(league, other) }
    }
  }
}

// If nothing clashes but too few qualify, that's down to the seasons and the minimum. The measure
// takes the place of the seasons if no span would do, and joins them if no minimum would. The
// measure, the rate and the records also join them if another would do.
spec fn thins_the_field(control: Control, league: [Player], choices: Choices) -> Bool {
  if out_of_reach(league, choices) is not none {
    control is :measure | :minimum
  } else {
    match control {
      :measure => lacks_shooters(league, choices)
        or any measure: Measure { is_allowed(league, Choices { ..choices, measure }) }
      :rate => any rate: Rate { is_allowed(league, Choices { ..choices, rate }) }
      :records => any records: Records { is_allowed(league, Choices { ..choices, records }) }
      :seasons | :minimum => true
    }
  }
}

pub proof fn names_what_thins_the_field(
  league: [Player],
  current: Choices,
  pick: Pick,
  control: Control,
) {
  require not has_clash(current.after(pick)) and not is_allowed(league, current.after(pick))
  claim is_named(control, league, current, pick)
    == (control != pick.control() and thins_the_field(control, league, current.after(pick)))
}

// If changing one other choice would free the option, that choice is named. So an offer of one
// change is always about a choice that she was told of.
pub proof fn names_whatever_would_free_it(
  league: [Player],
  current: Choices,
  pick: Pick,
  change: Pick,
) {
  require not is_allowed(league, current.after(pick)) and change.control() != pick.control()
  require is_allowed(league, current.after(pick).after(change))
  claim is_named(change.control(), league, current, pick)
}
