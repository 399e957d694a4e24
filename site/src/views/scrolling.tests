// A touch that scrolls the page, or is cut off, is no choice of hers.
import random
import test_tabs { BrowserTab, css, open_blank_tab, wait }
import ../helpers/reading { offer, subhead }

with test_tabs

const slider = ".slider"

fn open_phone() -> BrowserTab {
  tab = open_blank_tab()
  tab.add_touch_screen()
  tab.resize(390, 800)
  tab.visit("/")
  tab
}

// Puts a finger this share of the way along the track, and slides it by `right` and `down`.
fn swipe(tab: BrowserTab, share: F64, right: F64, down: F64) {
  box = tab.bounding_box(css(slider))

  // It lands on a whole pixel, so that an even slant is exactly even.
  (x, y) = ((box.width * share).round(), (box.y + box.height / 2.0).round() - box.y)
  tab.finger_down(css(slider), x, y)
  if right != 0.0 or down != 0.0 { tab.finger_move(css(slider), x + right, y + down) }
}

fn scrolled(tab: BrowserTab) -> F64 { -tab.bounding_box(css(".page")).y }

fn thumbs(tab: BrowserTab) -> Text { "{tab.value("First season")}–{tab.value("Final season")}" }

test "a swipe up from the track only scrolls, but a tap there moves a thumb" {
  tab = open_phone()

  // On a slant, the browser both scrolls and goes on moving the thumb.
  swipe(tab, 0.5, each(0.0, -200.0), -200.0)
  tab.finger_up()
  expect scrolled(tab) > 100.0
  expect subhead(tab) == "Blocks per game, 1968–2026" and thumbs(tab) == "1968–2026"
  expect tab.is_disabled("Undo")

  swipe(tab, 0.5, 0.0, 0.0)
  tab.finger_up()
  expect subhead(tab) == "Blocks per game, 1991–2026" and thumbs(tab) == "1991–2026"
  tab.click("Undo")
  expect subhead(tab) == "Blocks per game, 1968–2026" and tab.is_disabled("Undo")
}

test "a drag that's cut off goes back to where it began" {
  tab = open_phone()
  swipe(tab, 0.5, -40.0, 0.0)
  expect subhead(tab) != "Blocks per game, 1968–2026"
  tab.cancel_touch()
  expect subhead(tab) == "Blocks per game, 1968–2026" and thumbs(tab) == "1968–2026"
  expect tab.is_disabled("Undo")
}

fn her_work(tab: BrowserTab) -> List<Text> {
  [
    subhead(tab),
    thumbs(tab),
    tab.value("From"),
    tab.value("To"),
    offer(tab),
    tab.address(),
    "{tab.is_disabled("Undo")} {tab.is_disabled("Redo")}",
  ]
}

test "wherever a touch starts and goes, if it scrolls or is cut off then all is as it was" {
  set_time_limit(240s)
  tab = open_phone()
  tab.click("1990s")
  tab.click("Total")
  tab.click("Undo")
  (seed, blocked) = each((1, ""), (2, "Shooting %"), (3, "1950s"))
  if blocked != "" { tab.click(css(".option > span", text: blocked)) }
  expect (offer(tab) == "") == (blocked == "")

  var rng = random.new(seed)
  before = her_work(tab)
  for _ in 0..8 {
    // This brings the slider back to the middle of the screen.
    tab.scroll_by(css(".page"), 0.0, tab.bounding_box(css(slider)).y - 400.0)
    wait(1s)
    (start, share) = (scrolled(tab), 0.02 + 0.96 * rng.float())
    right = [0.0, 50.0, 120.0][rng.below(3)] * (if share < 0.5 { 1.0 } else { -1.0 })
    if rng.below(3) == 0 {
      swipe(tab, share, right, 0.0)
      tab.cancel_touch()
    } else {
      swipe(tab, share, right, -120.0)
      tab.finger_up()
      expect scrolled(tab) > start
    }

    expect her_work(tab) == before
  }

  tab.click("Redo")
  expect subhead(tab) == "Total blocks, 1990–1999"
  for _ in 0..2 { tab.click("Undo") }
  expect subhead(tab) == "Blocks per game, 1968–2026" and tab.is_disabled("Undo")
}

test "scrolling just after she has typed a year keeps that year" {
  tab = open_phone()
  for digit in "1975".chars { tab.press_in("From", "{digit}") }
  swipe(tab, 0.5, 0.0, -200.0)
  tab.finger_up()
  expect subhead(tab) == "Blocks per game, 1975–2026" and thumbs(tab) == "1975–2026"
}

test "a second finger that lands on the track while she's scrolling moves nothing" {
  tab = open_phone()
  tab.finger_down(css(".timeline"), 20.0, 100.0, finger: 2)
  tab.finger_move(css(".timeline"), 20.0, 20.0, finger: 2)
  swipe(tab, 0.5, 0.0, 0.0)
  tab.finger_up()
  tab.finger_up(finger: 2)
  expect scrolled(tab) > 0.0 and thumbs(tab) == "1968–2026" and tab.is_disabled("Undo")

  // Once her fingers are off, the slider listens again.
  tab.type("First season", "1990")
  expect subhead(tab) == "Blocks per game, 1990–2026"
}
