// Compares what the page shows and exports with a chart of the plain model's.
import csv
import test_tabs { BrowserTab, css }
import ../helpers/reading
import ../helpers/steps { copy_as_text, download }
import ./plain_chart { PlainChart }

pub fn expect_chart(tab: BrowserTab, chart: PlainChart) {
  expect reading.headline(tab) == chart.headline
  expect reading.subhead(tab) == chart.subhead
  expect tab.texts(css(".chart-place")) == chart.rows.map(row => row.place)
  expect reading.names(tab) == chart.rows.map(row => row.name)
  expect tab.texts(css(".chart-career")) == chart.rows.map(row => "{row.club}, {row.seasons}")
  expect reading.figures(tab) == chart.rows.map(row => row.figure)
  expect reading.bars(tab, "fill") == chart.inks
  expect reading.footnote(tab) == chart.footnote.join(" ")
}

pub fn expect_featuring(tab: BrowserTab, featured: Text?, chart: PlainChart) {
  line = reading.featuring(tab)
  if featured is some(name) {
    if chart.rows.any(row => row.name.starts_with(name)) {
      expect line == "Featuring {name}"
    } else {
      expect line.starts_with("Featuring {name}, who isn’t ranked. He ")
    }
  } else {
    expect line == ""
  }
}

// The table may be showing the top of the ranking, or the last man that she looked up.
pub fn expect_table(tab: BrowserTab, everyone: PlainChart) {
  outcomes = tab.texts(css("tbody td:last-child"))
  for i, name in tab.texts(css("tbody td:first-child")) {
    if everyone.rows.first_where(row => unmarked(row.name) == name) is some(row) {
      expect outcomes[i] == row.figure + (if row.name.ends_with("‡") { "‡" } else { "" })
    } else {
      expect outcomes[i] is "Figures lost" | "Below the minimum" | "Outside the seasons"
    }
  }

  expect reading.table_note(tab).starts_with("‡")
    == everyone.rows.any(row => row.name.ends_with("‡"))
}

pub fn unmarked(name: Str) -> Text { name.replace("†", "").replace("‡", "") }

pub fn expect_exports(tab: BrowserTab, chart: PlainChart) {
  expect copy_as_text(tab) == chart.as_text()
  expect csv.rows(download(tab, "CSV for a spreadsheet").text(), ',') == chart.as_cells()
  svg = download(tab, "SVG for print").text()
  expect lines_of(svg) == reading.chart_text(tab)
  expect svg.split_text(`height="19" fill="`).list()[1..].map(rest => "{rest[..7]}") == chart.inks
}

fn lines_of(svg: Str) -> List<Text> {
  pieces = svg.split_text("</text>").list()
  pieces[..pieces.size - 1].map(piece => "{piece.cut_last('>').1 else panic("it has no tag")}")
}
