// The two ends of the span, as the slider and the lists of years show and move them.
import widgets/toasts
import ../records/seasons { Span, all_time, first_year, last_year }
import ../rules/desk { Desk }
import ../session
import ./grip

pub table End | label: Str {
  first       | "From"
  last        | "To"
}

pub live refused: Span? = if session.offer?.pick is some(:seasons(span)) { span } else { none }

// The slider and the two lists stay on a blocked span while its offer is open, so that she can
// move one end and then the other to get across a gap.
pub live asked_for = @refused else session.chosen.span

pub fn End.year_in(self, span: Span) -> Int {
  if self == :first { span.first } else { span.last }
}

pub fn End.other(self) -> End {
  if self == :first { :last } else { :first }
}

pub fn ask_for(first: Int, last: Int) {
  claim before Desk.pick(_, picked) {
    picked is :seasons(span) and span.first == first and span.last == last
  }

  session.drag_to(Span.between(first, last) else panic("neither end can pass the other"))
}

// Choosing one end never moves the other. If the year can't be had, this only says why.
pub fn move_end(end: End, year: Int) {
  (first, last) = if end == :first { (year, @asked_for.last) } else { (@asked_for.first, year) }
  if not all_time.has(year) {
    return turn_down("The seasons run from {first_year} to {last_year}.")
  }

  if first <= last { return ask_for(first, last) }
  turn_down(match end {
    :first => "“From” can’t be after “To”, which is {last}."
    :last => "“To” can’t be before “From”, which is {first}."
  })
}

// Moves one end as a whole choice, unless she's holding a key down.
pub fn pick_year(end: End, year: Int) {
  move_end(end, year)
  grip.end_unless_held()
}

pub fn turn_down(reason: Str) {
  toasts.show("Your seasons haven’t changed. {reason}", kind: :warning)
}
