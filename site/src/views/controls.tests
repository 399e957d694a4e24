// Options that are free. offer.tests has those that are blocked.
import test_tabs { css, open_tab }
import ../helpers/reading { figures, footnote, headline }

with test_tabs

test "a free option rewrites the chart at once" {
  tab = open_tab("/")
  tab.click("Total")
  expect headline(tab) == "Moses Okafor is the top shot blocker on record*"
  expect figures(tab)[..5] == ["4,393", "3,508", "2,224", "1,890", "1,657"]
  expect not footnote(tab).contains("divided")

  // Choosing a total has freed this.
  tab.click("No minimum")
  expect footnote(tab).starts_with("All players in 1968–2026, with no minimum.")
}

test "the measure buttons are equal in width" {
  tab = open_tab("/")
  for width in [1440, 1000, 360] {
    tab.resize(width, 900)
    buttons = tab.bounding_boxes(css(".measures .option"))
    expect buttons.size == 9
      and buttons.all(button => (button.width - buttons[0].width).abs() < 0.1)
  }
}
