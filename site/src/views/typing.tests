// A year that's typed in a list is taken just as she typed it, or not at all.
import test_tabs { BrowserTab, css, open_tab, wait }
import ./reading { figures, names, offer, subhead }

with test_tabs

fn open_span(first: Int, last: Int) -> BrowserTab {
  tab = open_tab("/?chart=blocks-{first}-{last}-per_game-games_400-top_10-wide-color")

  // Asking about layout moves a test to Chromium, whose own handling of keys is what's being tried.
  _ = tab.bounding_box(css(".years"))
  tab
}

fn press_each(tab: BrowserTab, keys: Str) {
  for key in keys.chars { tab.press("{key}") }
}

fn type_and_pause(tab: BrowserTab, list: Str, keys: Str) {
  tab.focus(list)
  press_each(tab, keys)
  wait(1.5s)
}

fn lists(tab: BrowserTab) -> Text { "{tab.value("From")}–{tab.value("To")}" }

fn messages(tab: BrowserTab) -> Text { tab.texts(css(".toast")).join(" ") }

test "a year past the other end changes nothing, until she has moved that end" {
  tab = open_span(1970, 1979)
  type_and_pause(tab, "From", "1985")
  expect lists(tab) == "1970–1979" and subhead(tab) == "Blocks per game, 1970–1979"
  expect messages(tab).contains("“From” can’t be after “To”, which is 1979.")
  expect tab.is_disabled("Undo")

  type_and_pause(tab, "To", "1995")
  type_and_pause(tab, "From", "1985")
  expect subhead(tab) == "Blocks per game, 1985–1995"
  expect names(tab)[0] == "Anders Holm" and figures(tab)[0] == "2.00"
}

test "a year that can't be had, or isn't finished, changes nothing and says why" {
  set_time_limit(120s)
  tab = open_span(1990, 2020)
  for (list, keys, reason) in [
    ("To", "2030", "The seasons run from 1951 to 2026."),
    ("To", "1979", "“To” can’t be before “From”, which is 1990."),
    ("From", "1945", "The seasons run from 1951 to 2026."),
    ("From", "19", "A year has four digits."),
    ("From", "19955", "A year has four digits."),
  ] {
    type_and_pause(tab, list, keys)
    expect lists(tab) == "1990–2020" and subhead(tab) == "Blocks per game, 1990–2020"
    expect messages(tab).contains(reason) and tab.is_disabled("Undo")
    wait(10s)
  }

  type_and_pause(tab, "From", "1955")
  expect offer(tab).starts_with("“1955–2020” is blocked") and messages(tab) == ""
}

test "a year past the other end changes nothing in an open list either" {
  tab = open_span(1970, 1979)
  tab.click("From")
  press_each(tab, "1985")
  tab.press("enter")
  expect lists(tab) == "1970–1979" and subhead(tab) == "Blocks per game, 1970–1979"
  expect messages(tab).contains("“From” can’t be after “To”") and tab.is_disabled("Undo")
}

test "a key that steps through a list stops at the other end, with no message" {
  set_time_limit(120s)
  tab = open_tab("/?chart=blocks-1977-1979-total-anyone-top_10-wide-color")
  _ = tab.bounding_box(css(".years"))
  for (list, key, year) in [
    ("From", "end", 1979), ("From", "pagedown", 1979), ("From", "down", 1979),
    ("From", "right", 1979), ("To", "home", 1977), ("To", "pageup", 1977), ("To", "up", 1977),
    ("To", "left", 1977),
  ] {
    tab.focus(list)
    tab.key_down(key)
    for _ in 0..3 { tab.key_repeat(key) }
    tab.key_up(key)
    expect (key, subhead(tab), messages(tab)) == (key, "Total blocks, {year}", "")
    tab.click("Undo")
    expect lists(tab) == "1977–1979" and tab.is_disabled("Undo")
  }
}
