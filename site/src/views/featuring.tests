// Featuring one man on the chart. address.tests has his link, and export_menu.tests his exports.
import test_tabs { BrowserTab, css, open_tab }
import ../helpers/reading { bars, chart_text, featuring, figures, footnote, headline, names, offer }
import ../helpers/steps { feature, look_up }

with test_tabs

const orange = "#c8450c"
const tan = "#d9c3a5"

// A row's place, name, career and figure. The first row is 1.
fn row(tab: BrowserTab, number: Int) -> List<Text> {
  [".chart-place", ".chart-player", ".chart-career", ".chart-figure"].map(
    part => tab.texts(css(part))[number - 1]
  )
}

fn inks(rows: Size, lit: Int, strong: Str = orange, plain: Str = tan) -> List<Text> {
  List.filled_by(rows, i => "{if i + 1 == lit { strong } else { plain }}")
}

test "featuring a man in the list only gives him the strong color, and looking him up doesn't" {
  tab = open_tab("/")
  opening = chart_text(tab)
  look_up(tab, "Emeka Diallo")
  expect chart_text(tab) == opening and bars(tab, "fill") == inks(10, 1)
  expect featuring(tab) == "" and tab.is_disabled("Undo")
  tab.click("Feature him")
  expect chart_text(tab) == opening and bars(tab, "fill") == inks(10, 2)
  expect featuring(tab) == "Featuring Emeka Diallo"
  tab.click("Mono")
  expect bars(tab, "fill") == inks(10, 2, strong: "#1a1a1a", plain: "#b3b3b3")
}

test "a featured man below the list gets an extra row, with his fact check's place and figure" {
  tab = open_tab("/")
  title = headline(tab)
  feature(tab, "Jerome Ingalls")
  expect headline(tab) == title and bars(tab, "fill") == inks(11, 11)
  expect row(tab, 10) is ["10", "Dexter Abbott", _, "1.63"]
  expect row(tab, 11) == ["16", "Jerome Ingalls", "Lamplighters, 2015–2026", "1.43"]
  expect tab.texts(css("tbody td")) is ["Jerome Ingalls", "No. 16", "1,167", _, "1.43"]
  widths = bars(tab, "width").filter_map(width => width.to_float())
  expect (widths[10] / widths[0]).to_fixed(3) == "0.364"
  expect footnote(tab).starts_with(
    "Minimum 400 games in 1968–2026. Top 10 of 245 who qualify and can be ranked. "
      + "Also shown: Jerome Ingalls, No. 16. "
      + "Total blocks divided by total games, ranked before rounding."
  )

  tab.click("What survives")
  expect row(tab, 11)[0] == "17"
}

test "a featured man's extra row comes and goes with the room in the list" {
  tab = open_tab("/")
  feature(tab, "Jerome Ingalls")
  tab.click("800 games")
  expect row(tab, 8) is ["8", "Jerome Ingalls", _, "1.43"] and bars(tab, "fill") == inks(10, 8)
  expect not footnote(tab).contains("Also shown")
  tab.click("400 games")
  tab.click("Top 15")
  expect row(tab, 15) is ["15", "Gene Stroud", _, "1.43"]
  expect row(tab, 16) is ["16", "Jerome Ingalls", _, "1.43"] and names(tab).size == 16
}

test "a man stays featured through seasons that he didn't play in" {
  tab = open_tab("/")
  feature(tab, "Jerome Ingalls")
  chart = chart_text(tab)
  tab.click("1990s")
  expect names(tab)[0] == "Emeka Diallo" and figures(tab)[0] == "2.91"
  expect bars(tab, "fill") == inks(10, 1)
  expect featuring(tab)
    == "Featuring Jerome Ingalls, who isn’t ranked. He didn’t play in 1990–1999."
  tab.click("Undo")
  expect chart_text(tab) == chart and bars(tab, "fill") == inks(11, 11)
}

test "featuring a man who isn't ranked leaves the chart alone, and a line gives the reason" {
  tab = open_tab("/")
  opening = chart_text(tab)
  feature(tab, "Otis Pembrook")
  expect featuring(tab)
    == "Featuring Otis Pembrook, who isn’t ranked. He has 224 games in 1968–2026, and needs 400."
  feature(tab, "Hank Sobczak")
  expect chart_text(tab) == opening and bars(tab, "fill") == inks(10, 1)
  expect featuring(tab)
    == "Featuring Hank Sobczak, who isn’t ranked. "
      + "He can’t be ranked, because nobody has his blocks for 1972."
  tab.click("What survives")
  expect row(tab, 2) is ["2", "Hank Sobczak†‡", _, "3.11"] and bars(tab, "fill") == inks(10, 2)
  expect featuring(tab) == "Featuring Hank Sobczak"
}

test "featuring one man replaces another, and that and clearing are each a step of Undo" {
  tab = open_tab("/")
  tab.click("Total")
  feature(tab, "Jerome Ingalls")
  feature(tab, "Dale Nesbitt")
  nesbitt: List<Text> = ["T57", "Dale Nesbitt", "Herons, 2019–2026", "642"]
  expect row(tab, 11) == nesbitt and names(tab).size == 11
  expect footnote(tab).contains("Also shown: Dale Nesbitt, tied for No. 57.")

  // This changes nothing, so it's no step.
  tab.click("Feature him")
  tab.click("Clear")
  expect names(tab)[0] == "Moses Okafor" and bars(tab, "fill") == inks(10, 1)
  expect featuring(tab) == "" and not tab.address().contains("player")
  expect tab.is_focused(css("#proof"))
  tab.click("Undo")
  expect row(tab, 11) == nesbitt
  tab.click("Undo")
  expect row(tab, 11) is ["16", "Jerome Ingalls", _, "1,167"]
}

test "a featured man changes no lock and no offer, and outlasts an offer that she accepts" {
  tab = open_tab("/")
  tab.click("Turnovers, blocked by seasons")
  before = (offer(tab), tab.texts(css(".option, .offer button")))
  feature(tab, "Hank Sobczak")
  expect (offer(tab), tab.texts(css(".option, .offer button"))) == before
  tab.click("Change seasons to 1979–2026")
  expect featuring(tab) == "Featuring Hank Sobczak, who isn’t ranked. He didn’t play in 1979–2026."
}
