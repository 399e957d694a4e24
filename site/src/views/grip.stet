// Tells when a drag of the seasons is over. The browser's change event can't, since it also comes
// for each repeat of a key, each digit that's typed and each finger that's lifted.
import ../session

pub type Hold = pointer(Int) | key(Text) | typing

var holds = List<Hold>()

pub fn hold(held: Hold) {
  if not @holds.has(held) { @holds.push(held) }
}

pub fn release(released: Hold) {
  @holds.retain(held => held != released)
  end_unless_held()
}

// For when the page won't hear the keys come up.
pub fn release_keys() {
  @holds.retain(held => held is :pointer(_))
  end_unless_held()
}

pub fn end_unless_held() {
  if @holds.is_empty() { session.end_slide() }
}
