// Draws offers of several changes, and holds each card to its own button.
import random { Rng }
import test_tabs { BrowserTab, css, open_tab }
import ../helpers/links { link }
import ../helpers/samples { years }
import ../league/archive
import ../records/players { Player }
import ../rules/choices { Choices, Control, Measure, Minimum, Pick, Rate, Records }
import ../rules/fixes
import ./plain_options { all_options, changes_in, press_option, with_pick }
import ./plain_rules { at_fault }

with test_tabs

// A sound chart, and an option that no one change would free.
fn draw_case(league: [Player], edit rng: Rng) -> (Choices, Pick) {
  loop {
    first = 1951 + rng.below(76)
    current = Choices {
      measure: Measure.all[rng.below(Measure.all.size)],
      span: years(first, min(first + rng.below([3, 76][rng.below(2)]), 2026)),
      rate: Rate.all[rng.below(Rate.all.size)],
      minimum: Minimum.all[rng.below(Minimum.all.size)],
      records: Records.all[rng.below(Records.all.size)],
    }

    if not at_fault(league, current).is_empty() { continue }
    pick = all_options()[rng.below(all_options().size)]
    fix = fixes.smallest_fix(league, current, pick) else panic("there's always a way out")
    if Control.all.count(control => fix.picked(control) != current.picked(control)) > 2 {
      return (current, pick)
    }
  }
}

fn link_to(choices: Choices) -> Text {
  Choices { measure, span, rate, minimum, records } = choices
  chart = "{measure.name}-{span.first}-{span.last}-{rate.name}-{minimum.name}"
  link(chart, style: "top_5-wide-color", records: records)
}

// What the page says is wrong with a link to that chart.
fn refusal(tab: BrowserTab, choices: Choices) -> Text {
  tab.visit(link_to(choices))
  toast = tab.texts(css(".toast"))[0].strip_suffix(" ×") else panic("it has no button to close it")
  toast.cut_text("can’t be shown. ").1 else panic("it gives no reason")
}

test "an offer's card names every choice that the offer would change, and says why" {
  set_time_limit(240s)
  (league, tab) = (archive.all_players(), open_tab("/"))
  var rng = random.new(1), explained = Set<Control>()
  for _ in 0..30 {
    (current, pick) = draw_case(league, edit rng)
    tab.visit(link_to(current))
    press_option(tab, pick)
    (wanted, paragraphs) = (with_pick(current, pick).1, tab.texts(css(".offer p")))
    changes = changes_in(tab.texts(css(".offer .primary"))[0])

    // The card begins with the choices at fault, and their reasons. Each other has two paragraphs.
    var next = 2
    for change in changes {
      control = change.control()
      hers = " {control.name} ({current.picked(control).label()})"
      if at_fault(league, wanted).has(control) {
        expect paragraphs[0].contains(hers)
        continue
      }

      var kept = wanted
      for other in changes.filter(other => other != change) { kept = with_pick(kept, other).1 }
      expect paragraphs.get(next) is some(verdict) and verdict.ends_with("your{hers}.")
      expect paragraphs[next + 1] == refusal(tab, kept)
      explained.add(control)
      next += 2
    }

    expect paragraphs.size == next
  }

  expect explained.has(:seasons) and explained.has(:minimum)
}
