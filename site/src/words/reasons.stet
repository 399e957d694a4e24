// What the page says about a blocked option.
import ../records/history
import ../rules/choices { Choices, Control, Pick }
import ../rules/conflicts { Conflict, blockers, smallest_field }
import ../rules/obstacles { Obstacle }
import ./lists { with_and }

// Short enough to go on the option itself, as in "seasons".
pub fn blocker_names(found: [Conflict], pick: Pick) -> Text {
  blockers(found, pick.control()).map(control => "{control.name}").join(", ")
}

pub fn verdict(found: [Conflict], current: Choices, pick: Pick) -> Text {
  named = blockers(found, pick.control()).map(control => with_value(control, current))
  "“{pick.label()}” is blocked by your {with_and(named)}."
}

// It begins with the offer's other changes, since the reason that follows takes them as made.
pub fn further_verdict(obstacle: Obstacle, wanted: Choices) -> Text {
  "If you only changed {changes(wanted, obstacle.kept)}, "
    + "it would be blocked by your {with_value(obstacle.control, wanted)}."
}

fn with_value(control: Control, choices: Choices) -> Text {
  "{control.name} ({choices.picked(control).label()})"
}

// Each reason once, though it may be behind several conflicts.
pub fn reasons(found: [Conflict], wanted: Choices) -> Text {
  var sentences = List<Text>()
  for conflict in found {
    sentence = reason(conflict, wanted)
    if not sentences.has(sentence) { sentences.push(sentence) }
  }

  sentences.join(" ")
}

fn reason(conflict: Conflict, wanted: Choices) -> Text {
  match conflict {
    :unrecorded(_, stat) => history.explain(history.gaps_at_ends(stat, wanted.span))
    :crosses_gap => history.explain(wanted.gaps_crossed())
    :not_a_shot(_) => "{wanted.measure.label} aren’t a kind of shot, so they have no attempts."
    :rate_without_minimum => "A rate needs a minimum, or one lucky night could top the chart."
    :percentage_without_attempts =>
      "A percentage needs a minimum of attempts, or one lucky shot could top the chart."
    :total_of_what_survives => "A total that skips a season would count it as zero."
    :too_few_qualify(field) => {
      count = field.qualified
      who = if count == 0 { "Nobody" } else { "Only {count.with_noun("player", "players")}" }
      terms = "{wanted.minimum.label()} in {wanted.span.label()}"
      lost = if field.unranked == 0 {
        ""
      } else {
        ", not counting {field.unranked} whose figures are lost"
      }

      "{who} would qualify with {terms}{lost}, and a chart needs {smallest_field}."
    }
    :out_of_reach(attempts) => {
      needed = attempts.quantity(wanted.minimum.amount)
      "A chart needs {smallest_field} players, and fewer than that have {needed} on record."
    }
  }
}

// Spells out every change that a fix makes beyond what she asked for.
pub fn proposal(wanted: Choices, fix: Choices) -> Text { "Change {changes(wanted, fix)}" }

fn changes(from: Choices, to: Choices) -> Text {
  with_and(from.differences(to).map(control => "{control.name} to {to.picked(control).label()}"))
}
