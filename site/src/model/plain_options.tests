// The page's options as the plain model has them, and how to press one or read one from an offer.
import test_tabs { BrowserTab, css }
import ../helpers/samples { years }
import ../rules/choices { Choices, Control, Measure, Minimum, Pick, Rate, Records }

pub fn with_pick(choices: Choices, pick: Pick) -> (Control, Choices) {
  match pick {
    :measure(measure) => (:measure, Choices { ..choices, measure })
    :seasons(span) => (:seasons, Choices { ..choices, span })
    :rate(rate) => (:rate, Choices { ..choices, rate })
    :minimum(minimum) => (:minimum, Choices { ..choices, minimum })
    :records(records) => (:records, Choices { ..choices, records })
  }
}

pub fn pick_seasons(first: Int, last: Int) -> Pick { :seasons(years(first, last)) }

// These are in the order of the page.
pub fn all_options() -> List<Pick> {
  Measure.all.map(measure => Pick.measure(measure))
    + [pick_seasons(1951, 2026), pick_seasons(1951, 1959)]
    + List.filled_by(6, i => pick_seasons(1960 + 10 * i, 1969 + 10 * i))
    + [pick_seasons(2020, 2026), pick_seasons(2026, 2026)]
    + Rate.all.map(rate => Pick.rate(rate))
    + Minimum.all.map(minimum => Pick.minimum(minimum))
    + Records.all.map(records => Pick.records(records))
}

// Reads words such as "Per game" or "1974–2026".
pub fn pick_called(words: Str) -> Pick {
  (first, last) = words.cut_text("–")
  if first.to_int() is some(year) { return pick_seasons(year, last?.to_int() else year) }
  all_options().first_where(option => option.label() == words) else panic("there's no such option")
}

// Reads words such as "seasons to 1974–2026 and rate to Total".
pub fn changes_in(words: Str) -> List<Pick> {
  words.replace(" and ", ", ")
    .split_text(", ")
    .list()
    .map(change => pick_called(change.cut_text(" to ").1 else panic("that isn't a change")))
}

pub fn press_option(tab: BrowserTab, pick: Pick) {
  section = ["Measure", "Seasons", "Rate", "Minimum", "Records"][Int(pick.control())]
  position = all_options().filter(other => other.control() == pick.control()).find(pick)
    else panic("it's an option")
  tab.click(css("section[aria-label={section}] .option:nth-of-type({position + 1})"))
}
