import test_tabs { BrowserTab, TestFile, becomes_true, css, open_tab }
import ./reading { footnote }

with test_tabs

fn shooters() -> BrowserTab {
  open_tab("/?chart=threes-1987-2026-percentage-attempts_2000-top_5-narrow-color")
}

fn download(tab: BrowserTab, item: Str) -> TestFile {
  earlier = tab.downloads().size
  tab.click("Export")
  tab.click(item)
  expect becomes_true(20s, () => tab.downloads().size == earlier + 1)
  tab.downloads()[earlier]
}

test "the copied text is the chart on show, even while an offer is open" {
  tab = shooters()
  tab.click("1970s, blocked by measure")
  tab.click("Export")
  tab.click("Copy as text")
  expect tab.copied() == """
    Devin Achebe is the surest three-point shooter on record
    Percentage of three-pointers made, 1987–2026

    1. Devin Achebe, 44.0%
    2. Tommy Ruiz, 43.7%
    3. Nico Bertrand, 43.5%
    4. Kai Tuiasosopo, 41.6%
    5. Sidney Novak, 38.1%

    Minimum 2,000 three-point attempts in 1987–2026. Top 5 of 28 who qualify. Total three-pointers made divided by total attempts, ranked before rounding.
    """
}

test "the SVG has every line of the chart" {
  tab = shooters()
  file = download(tab, "SVG for print")
  expect file.name == "threes-percentage-1987-2026.svg"
  for line in tab.texts(css(".chart text")) { expect file.text().contains(">{line}</text>") }
  expect file.text().contains(`width="142" height="19" fill="#c8450c"`)
}

test "the CSV has the rows and the footnote" {
  lines = download(shooters(), "CSV for a spreadsheet").text().lines().map(line => "{line}")
  expect lines.size == 7 and lines[2] == "2,Tommy Ruiz,Switchmen,1987–2001,43.7%"
  expect lines[6].contains("Minimum 2,000 three-point attempts in 1987–2026.")
}

test "the PNG is three times the chart's width" {
  file = download(shooters(), "PNG for the web")
  expect file.name == "threes-percentage-1987-2026.png" and file.body.be32(16) == 1260
}

test "two charts that differ only in their footnotes have different PNGs" {
  set_time_limit(120s)
  tab = open_tab("/?chart=points-1951-2026-total-games_50-top_10-wide-color")
  other_lines = css(".chart text:not(.chart-footnote)")
  (lines, png) = (tab.texts(other_lines), download(tab, "PNG for the web").body)
  expect footnote(tab) == "Minimum 50 games in 1951–2026. Top 10 of 503 who qualify."

  // A difference would show nothing if every export were different.
  expect download(tab, "PNG for the web").body == png

  tab.click("200 games")
  expect footnote(tab) == "Minimum 200 games in 1951–2026. Top 10 of 435 who qualify."
  expect tab.texts(other_lines) == lines
  expect download(tab, "PNG for the web").body != png
}
