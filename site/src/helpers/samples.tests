// Choices to start from, and the parts for writing a small league by hand.
import ../records/history { Stat }
import ../records/players { Count, Line, Player }
import ../records/seasons { Span, Year }
import ../rules/choices { Choices }

// The choices that the page opens with.
pub const opening_chart = Choices {
  measure: :blocks,
  span: Span { first: 1968, last: 2026 },
  rate: :per_game,
  minimum: :games_400,
}

// The same with a minimum that one season can meet, which suits a league that's written by hand.
pub const fifty_games = Choices { ..opening_chart, minimum: :games_50 }

pub fn years(first: Int, last: Int) -> Span {
  Span.between(first, last) else panic("that isn't a span")
}

pub fn season(year: Year, figures: [(Stat, Count)]) -> Line {
  Line { year, figures: Map.of(figures, entry => entry) }
}

pub fn player(surname: Str, lines: [Line]) -> Player {
  Player { given_name: "Al", surname, club: "Pilots", lines }
}

// A man who played only in 1990, and has no record of minutes.
pub fn blocker(surname: Str, blocks: u16, games: u16 = 80) -> Player {
  player(surname, [season(1990, [(:blocks, blocks), (:games, games)])])
}

// A man who played only in 1990, and whose blocks are lost.
pub fn lost_blocks(surname: Str, games: u16) -> Player {
  player(surname, [season(1990, [(:games, games)])])
}
