// A year that's typed in a list is taken just as she typed it, or not at all.
import random { Rng }
import test_tabs { BrowserTab, css, wait }
import ../helpers/links { link }
import ../helpers/reading { figures, lists, messages, names, offer, subhead }
import ../helpers/steps { open_in_chromium }

with test_tabs

const from_1990_to_2020 = link("blocks-1990-2020-per_game-games_400")

fn press_each(tab: BrowserTab, keys: Str) {
  for key in keys.chars { tab.press("{key}") }
}

fn type_and_pause(tab: BrowserTab, list: Str, keys: Str) {
  tab.focus(list)
  press_each(tab, keys)
  wait(1.5s)
}

test "a year that's typed past the other end changes nothing, until she has moved that end" {
  tab = open_in_chromium(link("blocks-1970-1979-per_game-games_400"))
  type_and_pause(tab, "From", "1985")
  expect lists(tab) == "1970–1979" and subhead(tab) == "Blocks per game, 1970–1979"
  expect messages(tab).contains("“From” can’t be after “To”, which is 1979.")
  expect tab.is_disabled("Undo")

  type_and_pause(tab, "To", "1995")
  type_and_pause(tab, "From", "1985")
  expect subhead(tab) == "Blocks per game, 1985–1995"
  expect names(tab)[0] == "Anders Holm" and figures(tab)[0] == "2.00"
}

test "a typed year that can't be had, or isn't finished, changes nothing and says why" {
  set_time_limit(120s)
  tab = open_in_chromium(from_1990_to_2020)
  for (list, keys, reason) in [
    ("To", "2030", "The seasons run from 1951 to 2026."),
    ("To", "1979", "“To” can’t be before “From”, which is 1990."),
    ("From", "1945", "The seasons run from 1951 to 2026."),
    ("From", "19", "A year has four digits."),
    ("From", "19955", "A year has four digits."),
  ] {
    type_and_pause(tab, list, keys)
    expect lists(tab) == "1990–2020" and subhead(tab) == "Blocks per game, 1990–2020"
    expect messages(tab).contains(reason) and tab.is_disabled("Undo")
    wait(10s)
  }

  type_and_pause(tab, "From", "1955")
  expect offer(tab).starts_with("“1955–2020” is blocked") and messages(tab) == ""
}

test "typing a blocked year in a list doesn't keep the year that its first digit chose" {
  tab = open_in_chromium(link("blocks-1990-2026-per_game-games_400"))
  for digit in ["1", "9", "5", "5"] { tab.press_in("From", digit) }
  expect offer(tab).starts_with("“1955–2026” is blocked")
  tab.click("Leave it")
  expect subhead(tab) == "Blocks per game, 1990–2026" and tab.is_disabled("Undo")
}

test "a year that's typed past the other end of an open list changes nothing" {
  tab = open_in_chromium(link("blocks-1970-1979-per_game-games_400"))
  tab.click("From")
  press_each(tab, "1985")
  tab.press("enter")
  expect lists(tab) == "1970–1979" and subhead(tab) == "Blocks per game, 1970–1979"
  expect messages(tab).contains("“From” can’t be after “To”") and tab.is_disabled("Undo")
}

test "Undo straight after a typed year takes it back for good, and Redo gives it again" {
  tab = open_in_chromium(from_1990_to_2020)
  tab.focus("From")
  press_each(tab, "1995")
  tab.press("ctrl+z")
  expect lists(tab) == "1990–2020"
  wait(1.5s)
  expect lists(tab) == "1990–2020" and subhead(tab) == "Blocks per game, 1990–2020"
  expect messages(tab) == "" and tab.is_disabled("Undo")
  tab.click("Redo")
  expect lists(tab) == "1995–2020" and subhead(tab) == "Blocks per game, 1995–2020"
}

test "a typed year with a letter in it changes nothing, and says why" {
  tab = open_in_chromium(from_1990_to_2020)
  type_and_pause(tab, "From", "19x5")
  expect lists(tab) == "1990–2020" and subhead(tab) == "Blocks per game, 1990–2020"
  expect messages(tab).contains("Your seasons haven’t changed. A year has four digits.")
  expect tab.is_disabled("Undo")
}

fn gray_years(tab: BrowserTab, list: Str) -> List<Text> {
  tab.texts(css("select[aria-label={list}] .beyond"))
}

test "while a blocked span's offer is open, a typed year and the gray years go by that span" {
  tab = open_in_chromium(from_1990_to_2020)
  type_and_pause(tab, "From", "1955")
  type_and_pause(tab, "To", "1953")
  expect messages(tab)
    .contains("Your seasons haven’t changed. “To” can’t be before “From”, which is 1955.")
  expect offer(tab).starts_with("“1955–2020” is blocked")
  expect gray_years(tab, "To") == ["1951", "1952", "1953", "1954"]
  tab.click("Leave it")
  expect tab.value("From") == "1990" and gray_years(tab, "To").size == 39
  expect gray_years(tab, "From") == ["2021", "2022", "2023", "2024", "2025", "2026"]
}

// Most of these are years in or near the league's, and the rest are cut short or run on.
fn draw_keys(edit rng: Rng) -> Text {
  year = "{1935 + rng.below(105)}"
  match rng.below(6) {
    0 => year[..1 + rng.below(3)]
    1 => "{year}{rng.below(10)}"
    else => year
  }
}

test "whatever she types, the seasons become just that year or nothing changes" {
  set_time_limit(240s)
  tab = open_in_chromium(link("points-1975-2000-total-anyone"))
  var rng = random.new(each(1, 2))
  var first = 1975, last = 2000, earlier = List<Text>()
  for _ in 0..15 {
    // This leaves her something to redo, and an open offer.
    for button in ["Top 5", "Undo"] { tab.click(button) }
    tab.click(css(".option > span", text: "Shooting %"))

    (list, keys) = (["From", "To"][rng.below(2)], draw_keys(edit rng))
    tab.focus(list)
    press_each(tab, keys)
    match rng.below(3) {
      0 => wait(1.5s)
      1 => tab.press("tab")
      else => tab.focus("Total")
    }

    year = keys.to_int() else panic("those are digits")
    (from, to) = if list == "From" { (year, last) } else { (first, year) }
    if 1951 <= from <= to <= 2026 {
      if (from, to) != (first, last) { earlier.push("{first}–{last}") }
      first = from
      last = to
      expect messages(tab) == ""
    } else {
      expect (keys, lists(tab)) == (keys, "{first}–{last}")
      expect messages(tab) != "" and offer(tab) != "" and tab.is_enabled("Redo")
    }

    expect lists(tab) == "{first}–{last}" and tab.address().contains("-{first}-{last}-")
    wait(10s)
  }

  for span in earlier.reversed() {
    tab.click("Undo")
    expect lists(tab) == span
  }

  expect tab.is_disabled("Undo")
}
