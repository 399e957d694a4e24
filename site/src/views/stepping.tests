// Stepping through a closed list of years with the arrows, Home, End and the Page keys.
import test_tabs { wait }
import ../helpers/links { link }
import ../helpers/reading { lists, messages, subhead }
import ../helpers/steps { open_in_chromium }

with test_tabs

test "a key that steps through a list stops at the other end, with no message" {
  set_time_limit(120s)
  tab = open_in_chromium(link("blocks-1977-1979-total-anyone"))
  for (list, key, year) in [
    ("From", "end", 1979), ("From", "pagedown", 1979), ("From", "down", 1979),
    ("From", "right", 1979), ("To", "home", 1977), ("To", "pageup", 1977), ("To", "up", 1977),
    ("To", "left", 1977),
  ] {
    tab.focus(list)
    tab.key_down(key)
    for _ in 0..3 { tab.key_repeat(key) }
    tab.key_up(key)
    expect (key, subhead(tab), messages(tab)) == (key, "Total blocks, {year}", "")
    tab.click("Undo")
    expect lists(tab) == "1977–1979" and tab.is_disabled("Undo")
  }
}

test "a Page key moves a list three years, when the other end leaves room for that" {
  tab = open_in_chromium(link("blocks-1972-1979-total-anyone"))
  tab.press_in("From", "pagedown")
  expect lists(tab) == "1975–1979"
  tab.press_in("To", "pageup")
  expect lists(tab) == "1975–1976" and messages(tab) == ""
}

test "a held arrow is a choice of its own, which a mistyped year doesn't take back" {
  tab = open_in_chromium(link("blocks-1990-2020-per_game-games_400"))
  tab.focus("From")
  tab.key_down("down")
  for digit in "19955".chars { tab.press("{digit}") }
  tab.key_up("down")
  wait(1.5s)
  expect lists(tab) == "1991–2020"
  tab.click("Undo")
  expect lists(tab) == "1990–2020" and tab.is_disabled("Undo")
}

test "a pause ends a held arrow's drag, though the key never comes up" {
  tab = open_in_chromium(link("blocks-1990-2020-per_game-games_400"))
  tab.focus("From")
  tab.key_down("down")
  wait(1.5s)
  tab.key_repeat("down")
  tab.key_up("down")
  expect lists(tab) == "1992–2020"
  tab.click("Undo")
  expect lists(tab) == "1991–2020"
}
