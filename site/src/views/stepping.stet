// The keys that step through a closed list of years. The browser moves the list, and this makes a
// held key one drag, and stops it at the other end.
import ../records/seasons { all_time }
import ./grip
import ./span_ends { End }

// This is how far Chromium moves a closed list for Page Up or Page Down.
const years_per_page = 3

// How many years the browser would move a list toward the other end.
table stride(end: End, key: Str) -> Int {
  :first | "ArrowDown" or "ArrowRight" => 1
  :first | "PageDown"                  => years_per_page
  :first | "End"                       => all_time.size()
  :last  | "ArrowUp" or "ArrowLeft"    => 1
  :last  | "PageUp"                    => years_per_page
  :last  | "Home"                      => all_time.size()
  _      | _                           => 0
}

pub fn press(end: End, key: KeyEvent) {
  if grip.can_hold(key.key) { hold(key) }
  has_modifier = key.ctrl or key.alt or key.meta or key.shift
  if stride(end, key.key) >= span_ends.asked_for.size() and not has_modifier {
    key.prevent_default()
    stop_at_other_end(end)
  }
}

// Each press is a drag of its own, and its repeats carry that on.
fn hold(key: KeyEvent) {
  if not key.repeat { release() }
  grip.hold(:key_in_list)
  release_after_pause()
}

fn stop_at_other_end(end: End) {
  span = span_ends.asked_for
  if span.size() > 1 { span_ends.pick_year(end, end.other().year_in(span)) }
}

pub fn release() {
  release_after_pause.stop()
  grip.release(:key_in_list)
}

// A key may open the list, which then keeps the keyup to itself.
action release_after_pause() {
  restart if running

  await sleep(1s)
  grip.release(:key_in_list)
}
