// What the editor is working on. Every change to it goes through the functions here, and
// work.stet says what each may do.
import ./league/archive
import ./print/layout { Style }
import ./records/seasons { Span }
import ./rules/board { Board }
import ./rules/choices { Choices, Pick }
import ./rules/desk { Desk }
import ./work { Setup, Work }

// The assignment: the best shot blockers, for as far back as anyone counted.
const assignment = Choices {
  measure: :blocks,
  span: Span { first: 1968, last: 2026 },
  rate: :per_game,
  minimum: :games_400,
}

var current =
  Work(Desk.open(archive.all_players(), assignment) else panic("the assignment is allowed"))

pub live league = @current.desk.league
pub live chosen = @current.desk.choices
pub live offer = @current.desk.offer
pub live style = @current.style
pub live featured = @current.featured
pub live setup = @current.setup()
pub live chart = Board(@league, @chosen, @style.length.rows, featured: @featured)
pub live picture = layout.lay_out(@chart, @style)
pub live can_undo = @current.can_undo()
pub live can_redo = @current.can_redo()

pub fn choose(pick: Pick) { @current.choose(pick) }

pub fn drag_to(span: Span) { @current.drag_to(span) }

pub fn end_drag() { @current.end_drag() }

pub fn cancel_drag() { @current.cancel_drag() }

pub fn accept_offer() { @current.accept() }

pub fn decline_offer() { @current.decline() }

pub fn restyle(new_style: Style) { @current.restyle(new_style) }

pub fn feature(name: Text?) { @current.feature(name) }

pub fn step_back() { @current.step_back() }

pub fn step_forward() { @current.step_forward() }

// Returns false, and changes nothing, if the records can't support it, or don't have its man.
pub fn restore(wanted: Setup) -> Bool { @current.restore(wanted) }
