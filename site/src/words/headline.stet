import ../records/players { Player }
import ../records/seasons { all_time, first_year, last_year }
import ../rules/board { Board }
import ../rules/choices { Choices, Measure, Rate }
import ../rules/standings { is_as_good_on_record, standing }
import ./figures
import ./marks

pub fn headline(board: Board) -> Text {
  claim if board.has_unranked_rival { result.contains(" who can be ranked, ") }

  choices = board.choices
  caveat = marks.after_headline(board)
  "{opening(board)}{subject(board)} the {crown(choices.measure, choices.rate)} {era(choices)}{caveat}"
}

// No headline crowns a man outright when what survives of an unranked man's record is as good.
pub proof fn nobody_is_crowned_over_an_unranked_man(
  league: [Player],
  choices: Choices,
  length: Size,
  featured: Text?,
) {
  spec board = Board(league, choices, length, featured: featured)
  claim every man in league {
    if standing(man, choices) is :incomplete
        and board.field.first() is some(leader)
        and is_as_good_on_record(man, choices, leader.score) {
      headline(board).contains(" who can be ranked, ")
    }
  }
}

pub fn subhead(board: Board) -> Text {
  "{figures.title(board.choices)}, {board.choices.span.label()}"
}

fn opening(board: Board) -> Text {
  claim board.has_unranked_rival == result.ends_with(" who can be ranked, ")

  minimum = board.choices.minimum.label()
  match (board.choices.rate, board.has_unranked_rival) {
    (:per_game, false) => "Game for game, "
    (:per_game, true) => "Game for game, among those who can be ranked, "
    (:per_36, false) => "Minute for minute, "
    (:per_36, true) => "Minute for minute, among those who can be ranked, "
    (:total, false) if board.has_rival_below_minimum => "Among those with {minimum}, "
    (:total, true) if board.has_rival_below_minimum =>
      "Among those with {minimum} who can be ranked, "
    (:total | :percentage, false) => ""
    (:total | :percentage, true) => "Among those who can be ranked, "
  }
}

fn subject(board: Board) -> Text {
  leaders = board.leaders()
  is_current = board.choices.span.last == last_year
  tie = if is_current { "tie as" } else { "tied as" }
  match leaders {
    [only] => "{only.name} {if is_current { "is" } else { "was" }}"
    [one, other] => "{one.name} and {other.name} {tie}"
    else => "{leaders.size} players {tie}"
  }
}

table crown(measure: Measure, rate: Rate) -> Str {
  :points      | _           => "top scorer"
  :rebounds    | _           => "top rebounder"
  :assists     | _           => "top playmaker"
  :blocks      | _           => "top shot blocker"
  :steals      | _           => "top ball thief"
  :turnovers   | _           => "most turnover-prone player"
  :threes      | :percentage => "surest three-point shooter"
  :threes      | _           => "top three-point scorer"
  :field_goals | :percentage => "surest shot"
  :field_goals | _           => "top shot maker"
  :free_throws | :percentage => "surest free-throw shooter"
  :free_throws | _           => "top free-throw scorer"
}

// A headline claims no more history than its span covers.
fn era(choices: Choices) -> Text {
  span = choices.span
  if span == all_time and choices.gaps_crossed().is_empty() { return "of all time" }
  if covers_all_records(choices) { return "on record" }
  if span.size() == 1 { return "of {span.first}" }
  if span.size() == 10 and span.first % 10 == 0 { return "of the {span.first}s" }
  if span.last == last_year { "since {span.first}" } else { "from {span.first} to {span.last}" }
}

fn covers_all_records(choices: Choices) -> Bool {
  every year in first_year..=last_year {
    choices.span.has(year) or not choices.is_measurable_in(year)
  }
}
