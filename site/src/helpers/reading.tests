// Reads back what the page shows.
import test_tabs { BrowserTab, css }

pub fn headline(tab: BrowserTab) -> Text { tab.texts(css(".chart-headline")).join(" ") }
pub fn subhead(tab: BrowserTab) -> Text { tab.texts(css(".chart-subhead")).join(" ") }
pub fn footnote(tab: BrowserTab) -> Text { tab.texts(css(".chart-footnote")).join(" ") }
pub fn chart_text(tab: BrowserTab) -> List<Text> { tab.texts(css(".chart text")) }
pub fn names(tab: BrowserTab) -> List<Text> { tab.texts(css(".chart-player")) }
pub fn figures(tab: BrowserTab) -> List<Text> { tab.texts(css(".chart-figure")) }

// One attribute of each bar, from the top down.
pub fn bars(tab: BrowserTab, attribute: Str) -> List<Text> {
  boxes = List.filled_by(tab.count(css(".chart rect")), i => ".chart .bar:nth-of-type({i + 1})")
  boxes
    .filter(box => tab.count(css(box)) == 1)
    .filter_map(box => tab.attribute(css(box), attribute))
}

pub fn offer(tab: BrowserTab) -> Text { tab.texts(css(".offer p")).join(" ") }
pub fn featuring(tab: BrowserTab) -> Text { tab.texts(css(".featuring p")).join(" ") }
pub fn pressed(tab: BrowserTab) -> List<Text> { tab.texts(css(".option[aria-pressed=true]")) }

// The cells in the first row of the fact check's table.
pub fn first_row(tab: BrowserTab) -> List<Text> { tab.texts(css("tbody tr:first-child td")) }

// What the fact check's card says of its man.
pub fn verdict(tab: BrowserTab) -> Text { tab.texts(css(".verdict")).join(" ") }

// What's said under the fact check's table.
pub fn table_note(tab: BrowserTab) -> Text { tab.texts(css(".fact-check .note")).join(" ") }

// The years in the "From" and "To" lists.
pub fn lists(tab: BrowserTab) -> Text { "{tab.value("From")}–{tab.value("To")}" }

pub fn messages(tab: BrowserTab) -> Text { tab.texts(css(".toast")).join(" ") }
