// Small boards for the tests of the headline and the footnote.
import ../records/players { Player }
import ../records/samples { player, season, years }
import ../rules/choices { Choices }

pub fn blocks() -> Choices {
  Choices { measure: :blocks, span: years(1968, 2026), rate: :per_game, minimum: :games_50 }
}

pub fn blocker(surname: Str, count: u16) -> Player {
  player(surname, [season(1990, [(:blocks, count), (:games, 80), (:minutes, 2_000)])])
}

pub fn lost_blocks(surname: Str, games: u16) -> Player {
  player(surname, [season(1990, [(:games, games)])])
}
