// The chart as SVG, PNG, CSV and text.
import test_tabs { BrowserTab, css, open_tab }
import ../helpers/bitmap { Bitmap }
import ../helpers/links { link }
import ../helpers/reading { chart_text, footnote }
import ../helpers/samples { opening_chart, years }
import ../helpers/steps { copy_as_text, download, feature }
import ../league/archive
import ../model/comparing { expect_chart, expect_exports, expect_table }
import ../model/plain_chart { chart_of }
import ../rules/choices { Choices }

with test_tabs

fn shooters() -> BrowserTab {
  open_tab(link("threes-1987-2026-percentage-attempts_2000", style: "top_5-narrow-color"))
}

test "the copied text is the chart on show, even while an offer is open" {
  tab = shooters()
  tab.click("1970s, blocked by measure")
  expect copy_as_text(tab) == """
    Devin Achebe is the surest three-point shooter on record
    Percentage of three-pointers made, 1987–2026

    1. Devin Achebe, 44.0%
    2. Tommy Ruiz, 43.7%
    3. Nico Bertrand, 43.5%
    4. Kai Tuiasosopo, 41.6%
    5. Sidney Novak, 38.1%

    Minimum 2,000 three-point attempts in 1987–2026. Top 5 of 28 who qualify. Total three-pointers made divided by total attempts, ranked before rounding.
    """
}

test "the SVG has every line and every box of the chart" {
  tab = shooters()
  file = download(tab, "SVG for print")
  expect file.name == "threes-percentage-1987-2026.svg"
  for line in chart_text(tab) { expect file.text().contains(">{line}</text>") }
  expect file.text().contains(`width="142" height="19" fill="#c8450c"`)
  for position in 1..=tab.count(css(".chart rect")) {
    box = css(".chart rect:nth-of-type({position})")
    attributes = ["x", "y", "width", "height", "fill"].map(
      name => "{name}=\"{tab.attribute(box, name) else panic("a box has all of those")}\""
    )
    expect file.text().contains("<rect {attributes.join(" ")}")
  }
}

test "the CSV has the rows and the footnote" {
  lines = download(shooters(), "CSV for a spreadsheet").text().lines().map(line => "{line}")
  expect lines.size == 7 and lines[2] == "2,Tommy Ruiz,Switchmen,1987–2001,43.7%"
  expect lines[6].contains("Minimum 2,000 three-point attempts in 1987–2026.")
}

test "the copied text and the SVG keep a headline's “who can be ranked”" {
  tab = open_tab(link("rebounds-1956-1961-total-anyone"))
  expect copy_as_text(tab).starts_with(
    "Among those who can be ranked, Otis Pembrook was the top rebounder from 1956 to 1961*\n"
  )
  svg = download(tab, "SVG for print").text()
  for line in tab.texts(css(".chart-headline")) { expect svg.contains(">{line}</text>") }
}

test "every export has both daggers and all four paragraphs" {
  tab = open_tab(link("steals-1970-2026-per_game-games_400", records: :surviving))
  choices = Choices {
    measure: :steals,
    span: years(1970, 2026),
    rate: :per_game,
    minimum: :games_400,
    records: :surviving,
  }

  chart = chart_of(archive.all_players(), choices, 10)
  expect chart.footnote.size == 4
  expect_table(tab, chart_of(archive.all_players(), choices, 504))
  expect_chart(tab, chart)
  expect_exports(tab, chart)
}

test "every export has the featured man's row and its sentence, and not the line above the chart" {
  tab = open_tab("/")
  feature(tab, "Jerome Ingalls")
  chart = chart_of(archive.all_players(), opening_chart, 10, featured: "Jerome Ingalls")
  expect chart.as_text().contains("\n10. Dexter Abbott, 1.63\n16. Jerome Ingalls, 1.43\n\n")
  expect chart.footnote[0].contains("Also shown: Jerome Ingalls, No. 16.")
  expect_chart(tab, chart)
  expect_exports(tab, chart)
  expect tab.downloads().all(file => not file.text().contains("Featuring"))
}

test "the PNG is three times the chart's width" {
  file = download(shooters(), "PNG for the web")
  expect file.name == "threes-percentage-1987-2026.png" and file.body.be32(16) == 1260
}

test "two charts that differ only in their footnotes have different PNGs" {
  set_time_limit(120s)
  tab = open_tab(link("points-1951-2026-total-games_50"))
  other_lines = css(".chart text:not(.chart-footnote)")
  (lines, png) = (tab.texts(other_lines), download(tab, "PNG for the web").body)
  expect footnote(tab) == "Minimum 50 games in 1951–2026. Top 10 of 503 who qualify."

  // A difference would show nothing if every export were different.
  expect download(tab, "PNG for the web").body == png

  tab.click("200 games")
  expect footnote(tab) == "Minimum 200 games in 1951–2026. Top 10 of 435 who qualify."
  expect tab.texts(other_lines) == lines
  expect download(tab, "PNG for the web").body != png
}

// A box or a line of text in the chart on show, measured in the pixels of its PNG.
data Part { left: Int, top: Int, right: Int, bottom: Int, ink: List<u8> }

fn parts(tab: BrowserTab, tag: Str, image: Bitmap) -> List<Part> {
  chart = tab.bounding_box(css(".chart"))
  scale = F64(image.width) / chart.width
  var found = List<Part>()
  for i, box in tab.bounding_boxes(css(".chart {tag}")) {
    fill =
      tab.attribute(css(".chart {tag}:nth-of-type({i + 1})"), "fill") else panic("it has no ink")
    found.push(Part {
      left: nearest((box.x - chart.x) * scale),
      top: nearest((box.y - chart.y) * scale),
      right: nearest((box.x + box.width - chart.x) * scale),
      bottom: nearest((box.y + box.height - chart.y) * scale),
      ink: bitmap.opaque(fill),
    })
  }

  found
}

fn nearest(length: F64) -> Int { length.round().to_int() else panic("that isn't a length") }

// An edge may fall partway through a pixel, so this looks just inside and just outside.
fn Part.is_filled_in(self, image: Bitmap) -> Bool {
  image.pixel(@right + 1, (@top + @bottom) / 2) != @ink and every y in @top + 1..@bottom - 1 {
    every x in @left + 1..@right - 1 { image.pixel(x, y) == @ink }
  }
}

// Its ink has to come within about a letter of each end. This leaves out its top and bottom, which
// the lines above and below may reach.
fn Part.is_written_in(self, image: Bitmap) -> Bool {
  height = @bottom - @top
  letter = height / 3
  every start in [@left, @right - letter] {
    any x in start..start + letter {
      any y in @top + height / 4..@bottom - height / 8 { image.pixel(x, y) == @ink }
    }
  }
}

test "the PNG has every bar, rule and line of the chart on show, in its place and its ink" {
  set_time_limit(120s)
  tab = open_tab(
    each(
      link("points-1951-2026-total-games_50"),
      link("blocks-1974-2026-per_36-games_400", style: "top_15-narrow-mono"),
      link("blocks-1968-2026-per_game-games_400", records: :surviving),
      link("blocks-1968-2026-per_game-games_400", featured: "Jerome Ingalls"),
      link("rebounds-1956-1962-per_game-games_400", style: "top_10-narrow-color"),
    )
  )
  tab.resize(1600, 1000, pixel_ratio: 3.0)
  image = bitmap.from_png(download(tab, "PNG for the web").body)
  (boxes, lines) = (parts(tab, "rect", image), parts(tab, "text", image))
  expect boxes.size > 20 and lines.size > 40
  expect boxes.filter(box => not box.is_filled_in(image)) == []

  var missing = List<Text>()
  for i, words in chart_text(tab) {
    if not lines[i].is_written_in(image) { missing.push(words) }
  }

  expect missing == []
}
