// How the chart is drawn.
import test_tabs { css, open_tab }
import ../helpers/links { link }

with test_tabs

test "the chart's bars are drawn to scale" {
  tab = open_tab("/")
  expect tab.attribute(css(".bar[fill='#c8450c']"), "width") == "382"

  // Diallo's 2.8132 is 71.79% of Okafor's 3.9188.
  expect tab.count(css(".bar[width='274.2']")) == 1
}

test "the longest words stay inside the narrow chart, and clear of its bars" {
  tab = open_tab(
    each(
      link("blocks-1974-2019-per_36-minutes_1500", style: "top_15-narrow-color"),
      link("threes-1987-2019-percentage-attempts_100", style: "top_15-narrow-color"),
      link("points-1951-2026-total-anyone", style: "top_15-narrow-color"),
      link("rebounds-1956-1962-per_game-games_400", style: "top_15-narrow-color"),
      link("blocks-1968-1974-total-games_400", style: "top_15-narrow-color"),
      link("steals-1974-1985-per_36-games_50", style: "top_15-narrow-color", records: :surviving),
      link(
        "steals-1970-2026-per_game-games_50",
        style: "top_15-narrow-color",
        records: :surviving,
        featured: "Jerome Bellweather",
      ),
    )
  )
  chart = tab.bounding_box(css(".chart"))
  for line in tab.bounding_boxes(css(".chart text")) {
    expect line.x + line.width <= chart.x + chart.width - 20.0
  }

  bars_left = tab.bounding_boxes(css(".bar"))[0].x
  for name in tab.bounding_boxes(css(".chart-player, .chart-career")) {
    expect name.x + name.width < bars_left
  }
}
