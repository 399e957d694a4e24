// A whole drag is one choice: the span where she lets go.
import test_tabs { BrowserTab, css, open_tab }
import ./reading { offer, subhead }

with test_tabs

fn since_2000() -> BrowserTab {
  open_tab("/?chart=blocks-2000-2026-per_game-games_400-top_10-wide-color")
}

// Asking about layout moves a test to Chromium, whose own handling of keys is what's being tried.
fn use_chromium(tab: BrowserTab) { _ = tab.bounding_box(css(".slider")) }

// How far along the slider the first thumb is for this year. Each thumb is 16 pixels wide.
fn offset_of(tab: BrowserTab, year: Int) -> F64 {
  8.0 + (tab.bounding_box(css(".slider")).width - 32.0) * F64(year - 1951) / 75.0
}

fn point_at_year(tab: BrowserTab, year: Int) {
  tab.point_at(css(".slider"), offset_of(tab, year), tab.bounding_box(css(".slider")).height / 2.0)
}

// Takes hold of the first thumb and moves it through these years, without letting go.
fn drag_through(tab: BrowserTab, years: [Int]) {
  point_at_year(tab, tab.value("First season").to_int() else panic("that isn't a year"))
  tab.pointer_down()
  for year in years { point_at_year(tab, year) }
}

test "leaving a drag's offer keeps the span that she had, and not one that she passed over" {
  tab = since_2000()
  drag_through(tab, [1977])
  expect subhead(tab) == "Blocks per game, 1977–2026"
  point_at_year(tab, 1955)
  tab.pointer_up()
  expect offer(tab).starts_with("“1955–2026” is blocked")
  tab.click("Leave it")
  expect subhead(tab) == "Blocks per game, 2000–2026" and tab.value("First season") == "2000"
  expect tab.address().contains("blocks-2000-2026") and tab.is_disabled("Undo")
}

test "undoing a drag's offer goes back to before the drag" {
  tab = since_2000()
  drag_through(tab, [1977, 1955])
  tab.pointer_up()
  tab.click(each("Change measure to Points", "Use 1968–2026 instead"))
  tab.click("Undo")
  expect subhead(tab) == "Blocks per game, 2000–2026" and tab.is_disabled("Undo")
}

test "a drag that comes back to where it began leaves Undo and Redo as they were" {
  tab = since_2000()
  tab.click("Total")
  tab.click("Undo")
  drag_through(tab, [1977, 2000])
  tab.pointer_up()
  expect tab.is_disabled("Undo")
  tab.click("Redo")
  expect subhead(tab) == "Total blocks, 2000–2026"
}

test "a key that's pressed partway through a drag doesn't end it" {
  tab = since_2000()
  drag_through(tab, [1977])
  tab.press(each("escape", "ctrl+shift+z"))
  point_at_year(tab, 1955)
  tab.pointer_up()
  expect subhead(tab) == "Blocks per game, 2000–2026"
}

test "a drag that runs into the other thumb still ends when she lets go" {
  tab = open_tab("/?chart=blocks-1990-2000-total-anyone-top_10-wide-color")
  drag_through(tab, [1995, 2010, 2015])
  tab.pointer_up()
  tab.press_in("First season", "home")
  tab.click("Leave it")
  expect subhead(tab) == "Total blocks, 2000"
}

test "an arrow key that's held down is one drag" {
  tab = open_tab("/?chart=blocks-1970-2026-per_game-games_400-top_10-wide-color")
  tab.focus("First season")
  tab.key_down("left")
  for _ in 0..2 { tab.key_repeat("left") }
  tab.key_up("left")
  expect offer(tab).starts_with("“1967–2026” is blocked")
  tab.click("Leave it")
  expect subhead(tab) == "Blocks per game, 1970–2026" and tab.is_disabled("Undo")
}

test "a finger's drag is one choice too" {
  tab = since_2000()
  middle = tab.bounding_box(css(".slider")).height / 2.0
  tab.finger_down(css(".slider"), offset_of(tab, 2000), middle)
  tab.finger_move(css(".slider"), offset_of(tab, 1955), middle)
  tab.finger_up()
  tab.click("Leave it")
  expect subhead(tab) == "Blocks per game, 2000–2026"
}

test "a second finger on the slider doesn't end the first one's drag" {
  tab = since_2000()
  middle = tab.bounding_box(css(".slider")).height / 2.0
  tab.finger_down(css(".slider"), offset_of(tab, 2000), middle)
  tab.finger_move(css(".slider"), offset_of(tab, 1977), middle)
  tab.finger_down(css(".slider"), offset_of(tab, 2026) + 16.0, middle, finger: 2)
  tab.finger_up(finger: 2)
  tab.finger_move(css(".slider"), offset_of(tab, 1955), middle)
  expect offer(tab).starts_with("“1955–2026” is blocked")
  expect subhead(tab) == "Blocks per game, 2000–2026"
}

test "a held key's drag ends if the focus leaves before the key comes up" {
  tab = since_2000()
  tab.focus("First season")
  tab.key_down("left")
  tab.focus("Total")
  tab.key_up("left")
  tab.press_in("First season", "home")
  tab.click("Leave it")
  expect subhead(tab) == "Blocks per game, 1999–2026"
}

test "each drag starts from where the last one ended" {
  tab = since_2000()
  for years in [[1977, 2000], [1977, 1990], [1977, 1955]] {
    drag_through(tab, years)
    tab.pointer_up()
  }

  expect subhead(tab) == "Blocks per game, 1990–2026"
  tab.click("Undo")
  expect subhead(tab) == "Blocks per game, 2000–2026" and tab.is_disabled("Undo")
}

test "lifting one of two fingers doesn't end the other's drag" {
  tab = since_2000()
  middle = tab.bounding_box(css(".slider")).height / 2.0
  tab.finger_down(css(".slider"), offset_of(tab, 2000), middle)
  tab.finger_move(css(".slider"), offset_of(tab, 1977), middle)
  tab.finger_down(css(".slider"), offset_of(tab, 2026) + 16.0, middle, finger: 2)
  tab.finger_move(css(".slider"), offset_of(tab, 2015) + 16.0, middle, finger: 2)
  tab.finger_up(finger: 2)
  tab.finger_move(css(".slider"), offset_of(tab, 1955), middle)
  tab.finger_up()
  expect offer(tab).starts_with("“1955–2015” is blocked")
  expect subhead(tab) == "Blocks per game, 2000–2026"
}

test "typing a blocked year in a list doesn't keep the year that its first digit chose" {
  tab = open_tab("/?chart=blocks-1990-2026-per_game-games_400-top_10-wide-color")
  use_chromium(tab)
  for digit in ["1", "9", "5", "5"] { tab.press_in("From", digit) }
  expect offer(tab).starts_with("“1955–2026” is blocked")
  tab.click("Leave it")
  expect subhead(tab) == "Blocks per game, 1990–2026" and tab.is_disabled("Undo")
}
