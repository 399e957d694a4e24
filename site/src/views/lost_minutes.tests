// The Comets lost their minutes for 1984. These tests follow their five men through a minimum of
// minutes.
import test_tabs { css, open_tab }
import ../helpers/links { link }
import ../helpers/reading { figures, footnote, headline, names }

with test_tabs

const unranked = "*Not ranked, because some of their figures are lost:"

test "a man whose surviving minutes meet the minimum is ranked, but not per 36 minutes" {
  tab = open_tab(link("field_goals-1980-1989-per_game-minutes_1500"))
  expect names(tab)[..2] == ["Royal Haskins", "Desmond Vale"]
  expect figures(tab)[..2] == ["9.73", "9.72"]
  expect headline(tab) == "Game for game, Royal Haskins was the top shot maker of the 1980s"
  expect footnote(tab)
    == "Minimum 1,500 minutes in 1980–1989. Top 10 of 98 who qualify. "
      + "Total field goals divided by total games, ranked before rounding."

  tab.click("Per 36 minutes")
  expect names(tab)[0] == "Desmond Vale" and figures(tab)[0] == "9.68"
  expect footnote(tab).contains("Top 10 of 93 who qualify and can be ranked.")
  expect footnote(tab)
    .contains("{unranked} Royal Haskins, Lamar Sloat, Keith Corliss, Abe Gentry, Joel Loftus.")
}

test "a man whose surviving minutes fall short stays unranked, and is named" {
  // Abe Gentry has 12,225 surviving minutes, and Joel Loftus has 8,797.
  tab = open_tab(link("points-1980-1989-total-minutes_12000"))
  expect names(tab)[1] == "Royal Haskins" and figures(tab)[1] == "13,972"
  expect names(tab)[8] == "Keith Corliss" and figures(tab)[8] == "8,063"
  expect headline(tab).ends_with("*")
  expect footnote(tab)
    == "Minimum 12,000 minutes in 1980–1989. Top 10 of 21 who qualify and can be ranked. "
      + "{unranked} Joel Loftus."
}

test "surviving minutes can make up a field of five, for an option and for a link" {
  tab = open_tab(link("points-1974-1989-total-anyone"))
  if each(true, false) {
    tab.click("25,000 minutes")
  } else {
    tab.visit(link("points-1974-1989-total-minutes_25000"))
  }

  expect tab.count(css(".toast, .offer")) == 0
  expect names(tab).map(name => "{name.cut(' ').1 else name}")
    == ["Haskins", "Thibodeaux", "Okafor", "Sloat", "Lark"]
  expect figures(tab) == ["21,237", "17,719", "13,687", "10,787", "10,407"]
  expect footnote(tab).ends_with("{unranked} Keith Corliss, Abe Gentry, Joel Loftus.")
}
