// A whole drag is one choice: the span where she lets go.
import random
import test_tabs { BrowserTab, css, open_tab, wait }
import ../helpers/links { link }
import ../helpers/reading { offer, subhead }
import ../helpers/steps { open_in_chromium }

with test_tabs

const since_2000 = link("blocks-2000-2026-per_game-games_400")

// How far along the slider the first thumb is for this year. Each thumb is 16 pixels wide.
fn offset_of(tab: BrowserTab, year: Int) -> F64 {
  8.0 + (tab.bounding_box(css(".slider")).width - 32.0) * F64(year - 1951) / 75.0
}

fn point_at_year(tab: BrowserTab, year: Int) {
  tab.point_at(css(".slider"), offset_of(tab, year), tab.bounding_box(css(".slider")).height / 2.0)
}

// Takes hold of the first thumb and moves it through these years, without letting go.
fn drag_through(tab: BrowserTab, years: [Int]) {
  point_at_year(tab, tab.value("First season").to_int() else panic("that isn't a year"))
  tab.pointer_down()
  for year in years { point_at_year(tab, year) }
}

test "a drag redraws the chart as it goes, and is undone in one step" {
  tab = open_tab("/")
  slider = css(".slider")
  box = tab.bounding_box(slider)
  tab.point_at(slider, box.width - 8.0, box.height / 2.0)
  tab.pointer_down()
  tab.point_at(slider, box.width - 50.0, box.height / 2.0)
  partway = subhead(tab)
  tab.point_at(slider, box.width - 120.0, box.height / 2.0)
  tab.pointer_up()
  expect partway != "Blocks per game, 1968–2026" and partway != subhead(tab)
  tab.click("Undo")
  expect subhead(tab) == "Blocks per game, 1968–2026" and tab.value("Final season") == "2026"
}

test "leaving a drag's offer keeps the span that she had, and not one that she passed over" {
  tab = open_tab(since_2000)
  drag_through(tab, [1977])
  expect subhead(tab) == "Blocks per game, 1977–2026"
  point_at_year(tab, 1955)
  tab.pointer_up()
  expect offer(tab).starts_with("“1955–2026” is blocked")
  tab.click("Leave it")
  expect subhead(tab) == "Blocks per game, 2000–2026" and tab.value("First season") == "2000"
  expect tab.address().contains("blocks-2000-2026") and tab.is_disabled("Undo")
}

test "undoing a drag's offer goes back to before the drag" {
  tab = open_tab(since_2000)
  drag_through(tab, [1977, 1955])
  tab.pointer_up()
  tab.click(each("Change measure to Points", "Use 1968–2026 instead"))
  tab.click("Undo")
  expect subhead(tab) == "Blocks per game, 2000–2026" and tab.is_disabled("Undo")
}

test "a drag that comes back to where it began leaves Undo and Redo as they were" {
  tab = open_tab(since_2000)
  tab.click("Total")
  tab.click("Undo")
  drag_through(tab, [1977, 2000])
  tab.pointer_up()
  expect tab.is_disabled("Undo")
  tab.click("Redo")
  expect subhead(tab) == "Total blocks, 2000–2026"
}

test "a key that's pressed partway through a drag doesn't end it" {
  tab = open_tab(since_2000)
  drag_through(tab, [1977])
  tab.press(each("escape", "ctrl+shift+z"))
  point_at_year(tab, 1955)
  tab.pointer_up()
  expect subhead(tab) == "Blocks per game, 2000–2026"
}

test "a drag that runs into the other thumb still ends when she lets go" {
  tab = open_tab(link("blocks-1990-2000-total-anyone"))
  drag_through(tab, [1995, 2010, 2015])
  tab.pointer_up()
  tab.press_in("First season", "home")
  tab.click("Leave it")
  expect subhead(tab) == "Total blocks, 2000"
}

test "an arrow key that's held down is one drag" {
  tab = open_tab(link("blocks-1970-2026-per_game-games_400"))
  tab.focus("First season")
  tab.key_down("left")
  for _ in 0..2 { tab.key_repeat("left") }
  tab.key_up("left")
  expect offer(tab).starts_with("“1967–2026” is blocked")
  tab.click("Leave it")
  expect subhead(tab) == "Blocks per game, 1970–2026" and tab.is_disabled("Undo")
}

test "a finger's drag is one choice" {
  tab = open_tab(since_2000)
  middle = tab.bounding_box(css(".slider")).height / 2.0
  tab.finger_down(css(".slider"), offset_of(tab, 2000), middle)
  tab.finger_move(css(".slider"), offset_of(tab, 1955), middle)
  tab.finger_up()
  tab.click("Leave it")
  expect subhead(tab) == "Blocks per game, 2000–2026"
}

test "a second finger on the slider doesn't end the first one's drag" {
  tab = open_tab(since_2000)
  middle = tab.bounding_box(css(".slider")).height / 2.0
  tab.finger_down(css(".slider"), offset_of(tab, 2000), middle)
  tab.finger_move(css(".slider"), offset_of(tab, 1977), middle)
  tab.finger_down(css(".slider"), offset_of(tab, 2026) + 16.0, middle, finger: 2)
  tab.finger_up(finger: 2)
  tab.finger_move(css(".slider"), offset_of(tab, 1955), middle)
  expect offer(tab).starts_with("“1955–2026” is blocked")
  expect subhead(tab) == "Blocks per game, 2000–2026"
}

test "a held key's drag ends if the focus leaves before the key comes up" {
  tab = open_tab(since_2000)
  tab.focus("First season")
  tab.key_down("left")
  tab.focus("Total")
  tab.key_up("left")
  tab.press_in("First season", "home")
  tab.click("Leave it")
  expect subhead(tab) == "Blocks per game, 1999–2026"
}

test "each drag starts from where the last one ended" {
  tab = open_tab(since_2000)
  for years in [[1977, 2000], [1977, 1990], [1977, 1955]] {
    drag_through(tab, years)
    tab.pointer_up()
  }

  expect subhead(tab) == "Blocks per game, 1990–2026"
  tab.click("Undo")
  expect subhead(tab) == "Blocks per game, 2000–2026" and tab.is_disabled("Undo")
}

test "lifting one of two fingers doesn't end the other's drag" {
  tab = open_tab(since_2000)
  middle = tab.bounding_box(css(".slider")).height / 2.0
  tab.finger_down(css(".slider"), offset_of(tab, 2000), middle)
  tab.finger_move(css(".slider"), offset_of(tab, 1977), middle)
  tab.finger_down(css(".slider"), offset_of(tab, 2026) + 16.0, middle, finger: 2)
  tab.finger_move(css(".slider"), offset_of(tab, 2015) + 16.0, middle, finger: 2)
  tab.finger_up(finger: 2)
  tab.finger_move(css(".slider"), offset_of(tab, 1955), middle)
  tab.finger_up()
  expect offer(tab).starts_with("“1955–2015” is blocked")
  expect subhead(tab) == "Blocks per game, 2000–2026"
}

type Gesture =
  | mouse
  | mouse_and_key
  | two_fingers
  | interrupted_finger
  | key_on_thumb
  | key_in_list
  | typing_in_list
  | pick_from_list

// Takes the first season to another year, by way of 1999 or of the years between, and lets go.
fn move_by(tab: BrowserTab, gesture: Gesture, from: Int, to: Int) {
  slider = css(".slider")
  middle = tab.bounding_box(slider).height / 2.0
  match gesture {
    :mouse | :mouse_and_key => {
      drag_through(tab, [1999])
      if gesture == :mouse_and_key { tab.press("left") }

      // Her hand has strayed off the slider by the time she lets go.
      tab.point_at(slider, offset_of(tab, to), middle - 60.0)
      tab.pointer_up()
    }
    :two_fingers | :interrupted_finger => {
      tab.finger_down(slider, offset_of(tab, from), middle)
      tab.finger_move(slider, offset_of(tab, 1999), middle)
      if gesture == :two_fingers {
        tab.finger_down(slider, offset_of(tab, 2026) + 16.0, middle, finger: 2)
        tab.finger_up(finger: 2)
      } else {
        // The thumb goes back, and she starts again.
        tab.cancel_touch()
        tab.finger_down(slider, offset_of(tab, from), middle)
        tab.finger_move(slider, offset_of(tab, 1999), middle)
      }

      tab.finger_move(slider, offset_of(tab, to), middle)
      tab.finger_up()
    }
    :key_on_thumb =>
      hold(tab, "First season", if to < from { "left" } else { "right" }, (to - from).abs())
    :key_in_list => hold(tab, "From", if to < from { "up" } else { "down" }, (to - from).abs())
    :typing_in_list => {
      for digit in "{to}".chars { tab.press_in("From", "{digit}") }
      wait(2s)
    }
    :pick_from_list => tab.type("From", "{to}")
  }
}

// She brushes another key on the way.
fn hold(tab: BrowserTab, control: Str, key: Str, steps: Int) {
  tab.focus(control)
  tab.key_down(key)
  tab.press("shift")
  for _ in 1..steps { tab.key_repeat(key) }
  tab.key_up(key)
}

test "however she moves a season, it's one choice of the year where she stops" {
  set_time_limit(240s)
  tab = open_in_chromium(link("blocks-1971-2026-per_game-games_400"))
  var rng = random.new(each(1, 2))
  var gestures = Gesture.all.flat_map(gesture => [(gesture, true), (gesture, false)])
  rng.shuffle(edit gestures)

  var year = 1971, earlier = List<Int>()
  for (gesture, is_free) in gestures {
    // Blocks were counted from 1968.
    to = if is_free { 1968 + (year - 1968 + 2 + rng.below(7)) % 10 } else { 1967 - rng.below(3) }

    // This makes the browser forget any digits that were typed before.
    if gesture == :typing_in_list { tab.focus("Total") }
    move_by(tab, gesture, year, to)
    if is_free {
      earlier.push(replace(edit year, to))
    } else {
      expect offer(tab).starts_with("“{to}–2026” is blocked")
      tab.press("escape")
    }

    expect (gesture, subhead(tab)) == (gesture, "Blocks per game, {year}–2026")
  }

  for undone in earlier.reversed() {
    tab.click("Undo")
    expect subhead(tab) == "Blocks per game, {undone}–2026"
  }

  expect tab.is_disabled("Undo")
}
