// Reads a year that's typed in a closed list, since the browser would take its first digits for a
// choice. Only the list that has the focus hears keys, so the two lists share this.
import ./grip
import ./span_ends { End }

var typed = ""

// Anything that prints counts, so that 19x5 is refused and isn't read as 195. Space opens the list.
pub fn is_character(key: KeyEvent) -> Bool {
  key.key.char_count() == 1 and key.key != " " and not (key.ctrl or key.alt or key.meta)
}

// The chart follows at the fourth digit, and goes back if there's a fifth.
pub fn type_in(end: End, character: Str) {
  if typed_year() is not none { grip.cancel(:typed_year) }
  @typed.add(character)
  grip.hold(:typed_year)
  finish_after_pause()
  if typed_year() is some(year) { span_ends.move_end(end, year) }
}

// Ends the year that she's typing, if there is one.
pub fn finish() {
  if @typed == "" { return }
  if typed_year() is none { span_ends.turn_down("A year has four digits.") }
  @typed = ""
  grip.release(:typed_year)
}

action finish_after_pause() {
  restart if running

  await sleep(1s)
  finish()
}

fn typed_year() -> Int? {
  if @typed.size == 4 { @typed.parse_digits(10) } else { none }
}
