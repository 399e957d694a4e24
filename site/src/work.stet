// All that the editor has chosen, and the only ways in which it can change.
//
// A *drag* is any move of the seasons that she hasn't finished, whether she's moving a thumb,
// holding down a key or typing a year. The chart follows it, but it's one choice when it ends.
import extra/undo
import ./print/layout { Style }
import ./records/players { Player }
import ./records/seasons { Span }
import ./rules/choices { Choices, Pick }
import ./rules/conflicts { is_allowed }
import ./rules/desk { Desk }

part work_claims

pub data Setup { choices: Choices, style: Style, featured: Text? = none }

pub fn can_feature(league: [Player], featured: Text?) -> Bool {
  name = featured else return true
  league.count(player => player.name() == name) > 0
}

pub type Work {
  pub readonly desk: Desk,
  pub readonly style: Style = Style {},
  // The name of the man that the story is about. The desk, which has the offers, never sees it.
  pub readonly featured: Text? = none,
  // During a drag, these are the choices and the offer that she had before it.
  desk_before_drag: Desk? = none,
  history: undo.History<Setup>,
}
  // A drag always has a chart to go back to, which differs only in its seasons.
  claim if @desk_before_drag is some(start) {
    identical(start.league, @desk.league)
      and @desk.choices == Choices { ..start.choices, span: @desk.choices.span }
  }
  claim @history.max_steps >= 1
  claim can_feature(@desk.league, @featured)

pub fn Work.new(take desk: Desk) -> Work { Work { desk, history: undo.History<Setup>.new() } }

pub fn Work.setup(self) -> Setup {
  Setup { choices: @desk.choices, style: @style, featured: @featured }
}

// What she last decided on, which leaves out a drag that's under way.
fn Work.setup_before_drag(self) -> Setup {
  Setup {
    choices: @desk_before_drag?.choices else @desk.choices,
    style: @style,
    featured: @featured,
  }
}

// Whether this is what comes of making that pick from those choices. A free option changes its own
// choice alone, and a blocked one changes none.
spec fn Work.has_answered(self, from: Choices, pick: Pick) -> Bool {
  if is_allowed(@desk.league, from.after(pick)) {
    @desk.choices == from.after(pick) and @desk.offer is none
  } else {
    @desk.choices == from and @desk.offer?.pick == pick
  }
}

pub fn Work.choose(edit self, pick: Pick) {
  claim @has_answered(old @desk.choices, pick)
  claim @style == old @style and @featured == old @featured and @desk_before_drag is none

  @as_one_step((edit work) => work.desk.pick(pick))
}

// Each move of a drag starts again from where the drag began. So a span that she only passed over
// is never kept, and no offer is worked out from it.
pub fn Work.drag_to(edit self, span: Span) {
  claim @has_answered((old @setup_before_drag()).choices, :seasons(span))
  claim @setup_before_drag() == old @setup_before_drag() and identical(@history, old @history)

  start = @desk_before_drag else @desk
  @desk = start
  @desk.pick(:seasons(span))
  @desk_before_drag = start
}

// Takes back any drag that's under way, as if she had never begun it.
pub fn Work.cancel_drag(edit self) {
  claim @setup() == old @setup_before_drag()
    and identical(@history, old @history)
    and @desk_before_drag is none

  if @desk_before_drag.take() is some(start) { @desk = start }
}

// Ends any drag. However many seasons it passed over, Undo takes it back in one step.
pub fn Work.end_drag(edit self) {
  claim identical(@desk, old @desk) and @setup() == old @setup() and @desk_before_drag is none
  claim if @setup() == old @setup_before_drag() { identical(@history, old @history) }

  @remember(@setup_before_drag())
  @desk_before_drag = none
}

pub fn Work.accept(edit self) {
  claim @desk.choices == (old @desk.offer?.fix else old @desk.choices) and @desk.offer is none
  claim @style == old @style and @featured == old @featured and @desk_before_drag is none

  @as_one_step((edit work) => work.desk.accept())
}

pub fn Work.decline(edit self) {
  claim @setup() == old @setup() and @desk.offer is none
  claim @setup_before_drag() == old @setup_before_drag() and identical(@history, old @history)

  @desk.decline()
}

pub fn Work.restyle(edit self, style: Style) {
  claim identical(@desk, old @desk) and @style == style and @featured == old @featured

  @as_one_step((edit work) => work.style = style)
}

// Features this man in place of any other, or with none, features nobody.
pub fn Work.feature(edit self, name: Text?) {
  require can_feature(@desk.league, name)
  claim identical(@desk, old @desk) and @style == old @style and @featured == name

  @as_one_step((edit work) => work.featured = name)
}

pub fn Work.can_undo(self) -> Bool { @setup() != @setup_before_drag() or @history.can_undo() }

pub fn Work.can_redo(self) -> Bool { @setup() == @setup_before_drag() and @history.can_redo() }

pub fn Work.step_back(edit self) {
  @end_drag()
  var earlier = @setup()
  if @history.undo(edit earlier) { @revisit(earlier) }
}

pub fn Work.step_forward(edit self) {
  var later = @setup()
  if @can_redo() and @history.redo(edit later) { @revisit(later) }
}

fn Work.revisit(edit self, setup: Setup) {
  if not @restore(setup) { panic("the history has only charts that were allowed") }
}

// Returns false, and changes nothing, if the records can't support it, or don't have its man.
pub fn Work.restore(edit self, wanted: Setup) -> Bool {
  claim result
    == (is_allowed(@desk.league, wanted.choices) and can_feature(@desk.league, wanted.featured))
  claim if result {
    @setup() == wanted and @desk_before_drag is none
  } else {
    identical(self, old self)
  }

  if not can_feature(@desk.league, wanted.featured) { return false }
  if not @desk.restore(wanted.choices) { return false }
  @style = wanted.style
  @featured = wanted.featured
  @desk_before_drag = none
  true
}

// Makes a change as one step of Undo, or as none if it changes nothing. A drag that's under way
// ends first, as a step of its own.
fn Work.as_one_step(edit self, change: fn(edit Work)) {
  @end_drag()
  before = @setup()
  change(edit self)
  @remember(before)
}

fn Work.remember(edit self, before: Setup) {
  if @setup() != before { @history.record(before) }
}
