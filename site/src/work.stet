// All that the editor has chosen, and the only ways in which it can change.
import extra/undo
import ./print/layout { Style }
import ./records/seasons { Span }
import ./rules/choices { Choices, Pick }
import ./rules/desk { Desk }

pub data Setup { choices: Choices, style: Style }

pub type Work {
  pub readonly desk: Desk,
  pub readonly style: Style,
  // What she last decided on. The chart only differs from it while she's dragging a thumb.
  settled: Setup,
  history: undo.History<Setup>,
}

pub fn Work.new(take desk: Desk) -> Work {
  settled = Setup { choices: desk.choices, style: Style {} }
  Work { desk, style: settled.style, settled, history: undo.History<Setup>.new() }
}

pub fn Work.setup(self) -> Setup { Setup { choices: @desk.choices, style: @style } }

pub fn Work.choose(edit self, pick: Pick) {
  @settle()
  @desk.pick(pick)
  @settle()
}

// Each move of a drag starts again from where the drag began. So a span that she only passed over
// is never kept, and no offer is worked out from it.
pub fn Work.slide_to(edit self, span: Span) {
  _ = @desk.restore(@settled.choices)
  @desk.pick(:seasons(span))
}

// Makes the chart on show her decision, which Undo takes back in one step.
pub fn Work.settle(edit self) {
  if @setup() == @settled { return }
  @history.record(@settled)
  @settled = @setup()
}

pub fn Work.accept(edit self) {
  @desk.accept()
  @settle()
}

pub fn Work.decline(edit self) { @desk.decline() }

pub fn Work.restyle(edit self, style: Style) {
  @settle()
  @style = style
  @settle()
}

pub fn Work.can_undo(self) -> Bool { @setup() != @settled or @history.can_undo() }

pub fn Work.can_redo(self) -> Bool { @setup() == @settled and @history.can_redo() }

pub fn Work.step_back(edit self) {
  @settle()
  var earlier = @setup()
  if @history.undo(edit earlier) { _ = @restore(earlier) }
}

pub fn Work.step_forward(edit self) {
  var later = @setup()
  if @can_redo() and @history.redo(edit later) { _ = @restore(later) }
}

// Returns false, and changes nothing, if the records can't support it.
pub fn Work.restore(edit self, wanted: Setup) -> Bool {
  if not @desk.restore(wanted.choices) { return false }
  @style = wanted.style
  @settled = wanted
  true
}
