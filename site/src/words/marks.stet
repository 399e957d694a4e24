// The marks that send a reader to a note, and where each one goes.
import ../rules/board { Board, Row }
import ../rules/choices { Choices }
import ./figures

pub table Mark  | sign: Str | meaning: Str {
  asterisk      | "*"       | "Not ranked, because some of their figures are lost"
  dagger        | "†"       | "Also played in seasons that can’t be counted"
  double_dagger | "‡"       | "Leaves out seasons with no record"
}

// How a note on this mark begins, wherever that note is.
pub fn Mark.legend(self) -> Text { "{@sign}{@meaning}" }

fn Mark.shown_if(self, applies: Bool) -> Str {
  if applies { @sign } else { "" }
}

// What follows the headline, to send the reader to the men who couldn't be ranked.
pub fn after_headline(board: Board) -> Str { Mark.asterisk.shown_if(not board.unranked.is_empty()) }

// A man's name on the chart and in its exports.
pub fn marked_name(row: Row) -> Text {
  claim if row.drops_seasons() { result.ends_with("‡") }

  row.name
    + Mark.dagger.shown_if(row.played_in_gaps())
    + Mark.double_dagger.shown_if(row.drops_seasons())
}

// A man's figure in the fact check's table.
pub fn marked_figure(row: Row, choices: Choices) -> Text {
  figures.figure(row.score, choices) + Mark.double_dagger.shown_if(row.drops_seasons())
}
