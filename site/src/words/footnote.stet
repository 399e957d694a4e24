import ../records/history { Gap }
import ../records/seasons { Span }
import ../rules/board { Board, Row }
import ../rules/choices { Measure, Minimum, Rate }
import ./marks { Mark }

// One thing that a footnote says.
type Note =
  | minimum(Minimum, Measure, Span)
  | field(listed: Int, ranked: Int, has_unranked: Bool)
  | also_shown(Row, shares_place: Bool)
  | tied_but_cut(count: Int, place_above_extra: Int?)
  | method(Rate, Measure)
  | skips_seasons(crossed: List<Gap>)
  | unranked(List<Text>)
  | played_in_gaps(List<Gap>)
  | drops_seasons(List<Row>)

spec fn Note.is_true_of(self, board: Board) -> Bool {
  choices = board.choices
  match self {
    :minimum(minimum, measure, span) =>
      minimum == choices.minimum and measure == choices.measure and span == choices.span
    :field(listed, ranked, has_unranked) => listed == board.listed
      and ranked == board.field.size
      and has_unranked == not board.unranked.is_empty()
    :also_shown(row, shares_place) =>
      board.extra_row() == row and shares_place == board.shares_place(row)
    :tied_but_cut(count, place) =>
      count == board.tied_but_cut() and place == board.place_above_extra()
    :method(rate, measure) => rate == choices.rate and measure == choices.measure
    :skips_seasons(crossed) => crossed == choices.gaps_crossed()
    :unranked(names) => names == board.unranked
    :played_in_gaps(gaps) => gaps == board.gaps()
    :drops_seasons(rows) => rows == board.rows_with_drops()
  }
}

// The first paragraph says who and what was counted, and each mark in the chart has another.
pub fn footnote(board: Board) -> List<Text> {
  spec choices = board.choices
  spec has_extra = board.extra_row() is not none
  spec cut = board.tied_but_cut()
  spec has_asterisk = not board.unranked.is_empty()
  spec has_dagger = any row in board.rows() { row.played_in_gaps() }
  spec has_double_dagger = any row in board.rows() { row.drops_seasons() }
  spec crossed = choices.gaps_crossed()
  spec skips_seasons = not crossed.is_empty() or any row in board.field { row.drops_seasons() }

  // It has these sentences, once each, and no others.
  claim result.size == 1 + Int(has_asterisk) + Int(has_dagger) + Int(has_double_dagger)
  claim result[0]
    == sentence(:minimum(choices.minimum, choices.measure, choices.span))
      + " {sentence(:field(board.listed, board.field.size, has_asterisk))}"
      + (if board.extra_row() is some(row) {
        " {sentence(:also_shown(row, board.shares_place(row)))}"
      } else {
        ""
      })
      + (if cut > 0 { " {sentence(:tied_but_cut(cut, board.place_above_extra()))}" } else { "" })
      + (if choices.rate != :total {
        " {sentence(:method(choices.rate, choices.measure))}"
      } else {
        ""
      })
      + (if skips_seasons { " {sentence(:skips_seasons(crossed))}" } else { "" })

  claim if has_asterisk { result[1] == sentence(:unranked(board.unranked)) }
  claim if has_dagger {
    result[1 + Int(has_asterisk)] == sentence(:played_in_gaps(board.gaps()))
  }

  claim if has_double_dagger {
    result.last() == sentence(:drops_seasons(board.rows_with_drops()))
  }

  (sentences, paragraphs) = (terms(board).map(sentence), notes_on_marks(board).map(sentence))
  prove if cut > 0 {
    sentences[2 + Int(has_extra)] == sentence(:tied_but_cut(cut, board.place_above_extra()))
  }

  prove if choices.rate != :total {
    sentences[2 + Int(has_extra) + Int(cut > 0)] == sentence(:method(choices.rate, choices.measure))
  }

  proof joins_in_order(sentences, has_extra, cut > 0, choices.rate != :total, skips_seasons)
  [sentences.join(" ")] + paragraphs
}

proof fn joins_in_order(
  parts: [Text],
  has_extra: Bool,
  has_tie: Bool,
  has_method: Bool,
  has_skip: Bool,
) {
  require parts.size == 2 + Int(has_extra) + Int(has_tie) + Int(has_method) + Int(has_skip)
  claim parts.join(" ")
    == parts[0]
      + " {parts[1]}"
      + (if has_extra { " {parts[2]}" } else { "" })
      + (if has_tie { " {parts[2 + Int(has_extra)]}" } else { "" })
      + (if has_method { " {parts[2 + Int(has_extra) + Int(has_tie)]}" } else { "" })
      + (if has_skip { " {parts[parts.size - 1]}" } else { "" })
}

fn terms(board: Board) -> List<Note> {
  claim every note in result { note.is_true_of(board) }
  claim result.has(:minimum(board.choices.minimum, board.choices.measure, board.choices.span))
  claim result.has(:field(board.listed, board.field.size, not board.unranked.is_empty()))
  claim if board.extra_row() is some(row) { result.has(:also_shown(row, board.shares_place(row))) }
  claim result.has(:tied_but_cut(board.tied_but_cut(), board.place_above_extra()))
    == (board.tied_but_cut() > 0)
  claim result.has(:method(board.choices.rate, board.choices.measure))
    == (board.choices.rate != :total)

  choices = board.choices
  var notes: List<Note> = [
    :minimum(choices.minimum, choices.measure, choices.span),
    :field(board.listed, board.field.size, not board.unranked.is_empty()),
  ]
  if board.extra_row() is some(row) { notes.push(:also_shown(row, board.shares_place(row))) }
  cut = board.tied_but_cut()
  if cut > 0 { notes.push(:tied_but_cut(cut, board.place_above_extra())) }
  if choices.rate != :total { notes.push(:method(choices.rate, choices.measure)) }
  crossed = choices.gaps_crossed()
  if not crossed.is_empty() or board.field.any(row => row.drops_seasons()) {
    notes.push(:skips_seasons(crossed))
  }

  notes
}

fn notes_on_marks(board: Board) -> List<Note> {
  claim every note in result { note.is_true_of(board) }
  claim result.has(:unranked(board.unranked)) == not board.unranked.is_empty()
  claim result.has(:played_in_gaps(board.gaps()))
    == any row in board.rows() { row.played_in_gaps() }
  claim result.has(:drops_seasons(board.rows_with_drops()))
    == any row in board.rows() { row.drops_seasons() }

  var notes = List<Note>()
  if not board.unranked.is_empty() { notes.push(:unranked(board.unranked)) }
  if board.rows().any(row => row.played_in_gaps()) { notes.push(:played_in_gaps(board.gaps())) }
  marked = board.rows_with_drops()
  if not marked.is_empty() { notes.push(:drops_seasons(marked)) }
  notes
}

fn sentence(note: Note) -> Text {
  match note {
    :minimum(:anyone, _, span) => "All players in {span.label()}, with no minimum."
    :minimum(minimum, measure, span) => "Minimum {requirement(minimum, measure)} in {span.label()}."
    :field(listed, ranked, has_unranked) => {
      // The count leaves out the unranked, though they may well have met the minimum.
      who = if has_unranked { "who qualify and can be ranked" } else { "who qualify" }
      if listed == ranked {
        "All {ranked} {who} are shown."
      } else {
        "Top {listed} of {ranked} {who}."
      }
    }
    :also_shown(row, shares_place) =>
      "Also shown: {row.name}, {if shares_place { "tied for " } else { "" }}No. {row.place}."
    :tied_but_cut(count, place_above_extra) => {
      // Below the tie, the featured man is the last one shown, and they aren't tied with him.
      tie = if place_above_extra is some(place) {
        "for No. {place}"
      } else {
        "with the last one shown"
      }

      "{count.with_noun("more player is", "more players are")} tied {tie}."
    }
    :method(rate, measure) => "{formula(rate, measure.stat.noun)}, ranked before rounding."
    :skips_seasons(crossed) => {
      rule = "Seasons with no record count toward neither the figure nor the minimum."
      if crossed.is_empty() { rule } else { "{rule} {history.explain(crossed)}" }
    }
    :unranked(names) => "{Mark.asterisk.legend()}: {names.join(", ")}."
    :played_in_gaps(gaps) => "{Mark.dagger.legend()}. {history.explain(gaps)}"
    :drops_seasons(rows) => {
      men = rows.map(row => "{row.name} ({row.dropped.map(run => run.label()).join(", ")})")
      "{Mark.double_dagger.legend()}: {men.join(", ")}."
    }
  }
}

fn requirement(minimum: Minimum, measure: Measure) -> Text {
  if minimum.unit == :attempts and measure.attempts is some(attempts) {
    return "{minimum.amount.with_commas()} {attempts.noun}"
  }

  minimum.label()
}

fn formula(rate: Rate, noun: Str) -> Text {
  match rate {
    :total => "Total {noun}"
    :per_game => "Total {noun} divided by total games"
    :per_36 => "Total {noun} divided by total minutes, times 36"
    :percentage => "Total {noun} made divided by total attempts"
  }
}
