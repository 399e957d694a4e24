// Tells when a drag of the seasons is over, which is once she has let go of all that she held. The
// browser's change event can't, since it also comes for each repeat of a key and each finger that's
// lifted.
import browser
import ../session

pub type Hold = pointer(Int) | key_on_thumb(Text) | key_in_list | typed_year

var holds = List<Hold>()

var is_touching = false

// These listen on the window, since a listener on the slider would keep some swipes from scrolling.
task watch_fingers {
  window.on_touchstart(_ => @is_touching = true)
  window.on_touchend(touch => @is_touching = not touch.touches.is_empty())
  window.on_touchcancel(touch => @is_touching = not touch.touches.is_empty())
  await until false
}

// A finger that scrolls the page has no pointer, but the browser may still move a thumb after it.
pub fn is_scrolling() -> Bool { @is_touching and @holds.is_empty() }

// Whether this key goes on moving a thumb or a list for as long as it's down.
pub fn can_hold(key: Str) -> Bool { key.starts_with("Arrow") or key.starts_with("Page") }

pub fn hold(held: Hold) {
  if not @holds.has(held) { @holds.push(held) }
}

// A first finger starts a drag of its own, so that canceling it can't take back a year that she has
// only just typed.
pub fn press(pointer: Int) {
  if not has_pointer() { release_keys() }
  hold(:pointer(pointer))
}

fn has_pointer() -> Bool { @holds.any(held => held is :pointer(_)) }

pub fn cancel(canceled: Hold) {
  session.cancel_drag()
  release(canceled)
}

pub fn release(released: Hold) {
  @holds.retain(held => held != released)
  end_unless_held()
}

// For when the page won't hear the keys come up.
pub fn release_keys() {
  @holds.retain(held => held is :pointer(_))
  end_unless_held()
}

pub fn end_unless_held() {
  if @holds.is_empty() { session.end_drag() }
}
