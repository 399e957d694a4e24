// A touch that scrolls the page, or is cut off, is no choice of hers.
import test_tabs { BrowserTab, css, open_blank_tab }
import ./reading { subhead }

with test_tabs

const slider = ".slider"

fn open_phone() -> BrowserTab {
  tab = open_blank_tab()
  tab.add_touch_screen()
  tab.resize(390, 800)
  tab.visit("/")
  tab
}

// Puts a finger this share of the way along the track, and slides it by `right` and `down`.
fn swipe(tab: BrowserTab, share: F64, right: F64, down: F64) {
  box = tab.bounding_box(css(slider))
  (x, y) = (box.width * share, box.height / 2.0)
  tab.finger_down(css(slider), x, y)
  if right != 0.0 or down != 0.0 { tab.finger_move(css(slider), x + right, y + down) }
}

fn scrolled(tab: BrowserTab) -> F64 { -tab.bounding_box(css(".page")).y }

fn thumbs(tab: BrowserTab) -> Text { "{tab.value("First season")}–{tab.value("Final season")}" }

test "a swipe up from the track only scrolls, but a tap there moves a thumb" {
  tab = open_phone()

  // On a slant, the browser both scrolls and goes on moving the thumb.
  swipe(tab, 0.5, each(0.0, 200.0), -200.0)
  tab.finger_up()
  expect scrolled(tab) > 100.0
  expect subhead(tab) == "Blocks per game, 1968–2026" and thumbs(tab) == "1968–2026"
  expect tab.is_disabled("Undo")

  swipe(tab, 0.5, 0.0, 0.0)
  tab.finger_up()
  expect subhead(tab) == "Blocks per game, 1991–2026" and thumbs(tab) == "1991–2026"
  tab.click("Undo")
  expect subhead(tab) == "Blocks per game, 1968–2026" and tab.is_disabled("Undo")
}

test "a drag that's cut off goes back to where it began" {
  tab = open_phone()
  swipe(tab, 0.5, -40.0, 0.0)
  expect subhead(tab) != "Blocks per game, 1968–2026"
  tab.cancel_touch()
  expect subhead(tab) == "Blocks per game, 1968–2026" and thumbs(tab) == "1968–2026"
  expect tab.is_disabled("Undo")
}
