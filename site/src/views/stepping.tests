// Stepping through a closed list of years with the arrows, Home, End and the Page keys.
import test_tabs
import ../helpers/links { link }
import ../helpers/reading { lists, messages, subhead }
import ../helpers/steps { open_in_chromium }

with test_tabs

test "a key that steps through a list stops at the other end, with no message" {
  set_time_limit(120s)
  tab = open_in_chromium(link("blocks-1977-1979-total-anyone"))
  for (list, key, year) in [
    ("From", "end", 1979), ("From", "pagedown", 1979), ("From", "down", 1979),
    ("From", "right", 1979), ("To", "home", 1977), ("To", "pageup", 1977), ("To", "up", 1977),
    ("To", "left", 1977),
  ] {
    tab.focus(list)
    tab.key_down(key)
    for _ in 0..3 { tab.key_repeat(key) }
    tab.key_up(key)
    expect (key, subhead(tab), messages(tab)) == (key, "Total blocks, {year}", "")
    tab.click("Undo")
    expect lists(tab) == "1977–1979" and tab.is_disabled("Undo")
  }
}
