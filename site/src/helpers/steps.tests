// What the editor does on the page, where that takes more than one click or key.
import test_tabs { BrowserTab, TestFile, becomes_true, css, open_tab, wait }

// For a test of the browser's own handling of keys. Asking about layout is what moves a test from
// the simulated browser to Chromium.
pub fn open_in_chromium(address: Str) -> BrowserTab {
  tab = open_tab(address)
  _ = tab.bounding_box(css(".page"))
  tab
}

pub fn look_up(tab: BrowserTab, name: Str) {
  tab.type("Find a player", name)
  wait(1s)
  tab.click(css("td button", text: name))
}

pub fn feature(tab: BrowserTab, name: Str) {
  look_up(tab, name)
  tab.click("Feature him")
}

fn export_as(tab: BrowserTab, item: Str) {
  tab.click("Export")
  tab.click(item)
}

// `item` is a line of the "Export" menu, such as "SVG for print".
pub fn download(tab: BrowserTab, item: Str) -> TestFile {
  earlier = tab.downloads().size
  export_as(tab, item)
  expect becomes_true(20s, () => tab.downloads().size == earlier + 1)
  tab.downloads()[earlier]
}

pub fn copy_as_text(tab: BrowserTab) -> Text {
  earlier = tab.downloads().size
  export_as(tab, "Copy as text")
  expect tab.downloads().size == earlier
  tab.copied() else panic("nothing was copied")
}
