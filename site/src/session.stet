// What the editor is working on. Every change to it goes through the functions here.
import ./league/archive
import ./print/layout { Style }
import ./records/seasons { Span }
import ./rules/board { Board }
import ./rules/choices { Choices, Pick }
import ./rules/desk { Desk }

// The assignment: the best shot blockers, for as far back as anyone counted.
const assignment = Choices {
  measure: :blocks,
  span: Span { first: 1968, last: 2026 },
  rate: :per_game,
  minimum: :games_400,
}

var work = Desk.open(archive.all_players(), assignment) else panic("the assignment is allowed")
pub var style = Style {}

pub live league = @work.league
pub live chosen = @work.choices
pub live offer = @work.offer
pub live chart = Board(@league, @chosen, @style.length.rows)
pub live picture = layout.lay_out(@chart, @style)

pub fn choose(pick: Pick) { @work.pick(pick) }

pub fn accept_offer() { @work.accept() }

pub fn decline_offer() { @work.decline() }
