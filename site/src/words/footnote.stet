import ../records/history
import ../records/seasons { Span }
import ../rules/board { Board }
import ../rules/choices { Choices, Measure, Minimum, Rate }

// One thing that a footnote says.
type Note =
  | minimum(Minimum, Measure, Span)
  | field(shown: Int, qualified: Int)
  | tied_but_cut(Int)
  | method(Rate, Measure)
  | unranked(List<Text>)
  | outlasts_records(Choices)

// The first paragraph says who and what was counted, and each mark in the chart has another.
pub fn footnote(board: Board) -> List<Text> {
  [terms(board).map(sentence).join(" ")] + marks(board).map(sentence)
}

fn terms(board: Board) -> List<Note> {
  claim result.has(:minimum(board.choices.minimum, board.choices.measure, board.choices.span))
  claim result.has(:field(board.rows().size, board.field.size))
  claim result.has(:tied_but_cut(board.tied_but_cut())) == (board.tied_but_cut() > 0)
  claim result.has(:method(board.choices.rate, board.choices.measure))
    == (board.choices.rate != :total)

  choices = board.choices
  var notes: List<Note> = [
    :minimum(choices.minimum, choices.measure, choices.span),
    :field(board.shown, board.field.size),
  ]
  if board.tied_but_cut() > 0 { notes.push(:tied_but_cut(board.tied_but_cut())) }
  if choices.rate != :total { notes.push(:method(choices.rate, choices.measure)) }
  notes
}

fn marks(board: Board) -> List<Note> {
  claim result.has(:unranked(board.unranked)) == not board.unranked.is_empty()
  claim result.has(:outlasts_records(board.choices))
    == any row in board.rows() { row.outlasts_records }

  var notes = List<Note>()
  if not board.unranked.is_empty() { notes.push(:unranked(board.unranked)) }
  if board.rows().any(row => row.outlasts_records) { notes.push(:outlasts_records(board.choices)) }
  notes
}

fn sentence(note: Note) -> Text {
  match note {
    :minimum(:anyone, _, span) => "All players in {span.label()}, with no minimum."
    :minimum(minimum, measure, span) => "Minimum {requirement(minimum, measure)} in {span.label()}."
    :field(shown, qualified) if shown == qualified => "All {qualified} who qualify are shown."
    :field(shown, qualified) => "Top {shown} of {qualified} who qualify."
    :tied_but_cut(count) =>
      "{count.with_noun("more player is", "more players are")} tied with the last one shown."
    :method(rate, measure) => "{formula(rate, measure.stat.noun)}, ranked before rounding."
    :unranked(names) => "*Not ranked, because some of their figures are lost: {names.join(", ")}."
    :outlasts_records(choices) =>
      "†Also played in seasons that can’t be counted. {missing_records(choices)}"
  }
}

fn requirement(minimum: Minimum, measure: Measure) -> Text {
  if minimum.unit == :attempts and measure.attempts is some(attempts) {
    return "{minimum.amount.with_commas()} {attempts.noun}"
  }

  minimum.label()
}

fn formula(rate: Rate, noun: Str) -> Text {
  match rate {
    :total => "Total {noun}"
    :per_game => "Total {noun} divided by total games"
    :per_36 => "Total {noun} divided by total minutes, times 36"
    :percentage => "Total {noun} made divided by total attempts"
  }
}

fn missing_records(choices: Choices) -> Text {
  gaps =
    history.gaps.filter(gap => gap.stat == choices.measure.stat or choices.divisor() == gap.stat)
  history.explain(gaps)
}
