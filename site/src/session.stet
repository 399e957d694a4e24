// What the editor is working on. Every change to it goes through the functions here.
import extra/undo
import ./league/archive
import ./print/layout { Style }
import ./records/seasons { Span }
import ./rules/board { Board }
import ./rules/choices { Choices, Pick }
import ./rules/desk { Desk }

// The assignment: the best shot blockers, for as far back as anyone counted.
const assignment = Choices {
  measure: :blocks,
  span: Span { first: 1968, last: 2026 },
  rate: :per_game,
  minimum: :games_400,
}

pub data Setup { choices: Choices, style: Style }

var work = Desk.open(archive.all_players(), assignment) else panic("the assignment is allowed")
pub var style = Style {}
var history = undo.History<Setup>.new()

// Whether the drag that's under way already has its step in the history.
var is_sliding = false

pub live league = @work.league
pub live chosen = @work.choices
pub live offer = @work.offer
pub live setup = Setup { choices: @chosen, style: @style }
pub live chart = Board(@league, @chosen, @style.length.rows)
pub live picture = layout.lay_out(@chart, @style)
pub live can_undo = @history.can_undo()
pub live can_redo = @history.can_redo()

pub fn choose(pick: Pick) {
  before = copy @setup
  @work.pick(pick)
  remember(before)
}

// However many seasons a drag passes over, Undo takes it back in one step.
pub fn slide_to(span: Span) {
  before = copy @setup
  @work.pick(:seasons(span))
  if @is_sliding or @setup == before { return }
  remember(before)
  @is_sliding = true
}

pub fn end_slide() { @is_sliding = false }

pub fn accept_offer() {
  before = copy @setup
  @work.accept()
  remember(before)
}

pub fn decline_offer() { @work.decline() }

pub fn restyle(new_style: Style) {
  before = copy @setup
  @style = new_style
  remember(before)
}

pub fn step_back() {
  var earlier = copy @setup
  if @history.undo(edit earlier) { _ = restore(earlier) }
}

pub fn step_forward() {
  var later = copy @setup
  if @history.redo(edit later) { _ = restore(later) }
}

// Returns false, and changes nothing, if the records can't support it.
pub fn restore(wanted: Setup) -> Bool {
  if not @work.restore(wanted.choices) { return false }
  @style = wanted.style
  end_slide()
  true
}

fn remember(before: Setup) {
  if @setup != before { @history.record(before) }
  end_slide()
}
