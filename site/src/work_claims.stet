// Claims about several of the editor's steps in a row. The page never calls these functions. Each
// takes those steps only so that a claim can cover them.
part of work

// Wherever a drag goes on the way, it comes to the same as picking the span where it ends.
pub fn a_drag_is_one_choice(edit work: Work, passed: [Span], end: Span) {
  require work.desk_before_drag is none
  claim work.has_answered(old work.desk.choices, :seasons(end))
  claim if work.setup() == old work.setup() { identical(work.history, old work.history) }

  for span in passed {
    // No move touches what she had decided on, so the last one starts from there too.
    invariant work.setup_before_drag() == old work.setup()
      and identical(work.history, old work.history)

    work.drag_to(span)
  }

  work.drag_to(end)
  work.end_drag()
}

// A drag that's canceled leaves no trace, in her choices, in an open offer or in Undo and Redo.
pub fn a_canceled_drag_changes_nothing(edit work: Work, passed: [Span]) {
  require work.desk_before_drag is none
  claim identical(work, old work)

  for span in passed {
    invariant identical(work.desk_before_drag else work.desk, old work.desk)

    work.drag_to(span)
  }

  work.cancel_drag()
}

// Undo takes back a pick, with any offer that she accepted for it, and Redo makes it again.
pub fn undo_takes_back_a_pick(edit work: Work, pick: Pick) -> Bool {
  claim result

  before = work.setup()
  work.choose(pick)
  work.accept()
  after = work.setup()
  if after == before { return true }
  work.step_back()
  is_undone = work.setup() == before
  work.step_forward()
  is_undone and work.setup() == after
}

// Featuring a man, or clearing him, is one step of Undo.
pub fn undo_takes_back_featuring(edit work: Work, name: Text?) -> Bool {
  require can_feature(work.desk.league, name) and name != work.featured
  claim result

  before = work.setup()
  work.feature(name)
  work.step_back()
  is_undone = work.setup() == before
  work.step_forward()
  is_undone and work.setup() == Setup { ..before, featured: name }
}
