// Checks the page against a slow, plain model that shares none of the rules' code.
import random
import test_tabs { BrowserTab, css, open_tab }
import ../helpers/reading { figures, footnote, headline, names, subhead }
import ../league/archive
import ../records/history { Stat }
import ../records/players { Line }

with test_tabs

// What a reader of the newspaper would take the chart to be, from its printed words alone.
type Terms {
  first: Int,
  last: Int,
  counted: Stat,
  divisor: Stat?,
  scale: F64,
  qualifier: Stat,
  least: Int,
  skips_seasons: Bool,
}

fn number(text: Str) -> F64 {
  text.replace(",", "").replace("%", "").to_float() else panic("that isn't a number")
}

fn whole(text: Str) -> Int {
  text.replace(",", "").to_int() else panic("that isn't a whole number")
}

fn stat_in(words: Str) -> Stat {
  Stat.all.last_where(stat => words.lower_ascii().contains(stat.noun))
    else panic("no statistic is named")
}

fn read_terms(tab: BrowserTab) -> Terms {
  printed = subhead(tab)
  (title, some(span)) = printed.cut_text(", ") else panic("the subhead has no span")
  (first, last) = span.cut_text("–")
  counted = stat_in(title)
  var terms = Terms {
    first: whole(first),
    last: whole(last else first),
    counted,
    divisor: none,
    scale: 1.0,
    qualifier: :games,
    least: 0,
    skips_seasons: footnote(tab).contains("Seasons with no record count toward neither"),
  }

  note = footnote(tab)
  if note.contains("by total games") { terms.divisor = :games }
  if note.contains("by total minutes, times 36") {
    terms = Terms { ..terms, divisor: :minutes, scale: 36.0 }
  }

  if note.contains("by total attempts") {
    terms = Terms { ..terms, divisor: Stat.all[Int(counted) + 1], scale: 100.0 }
  }

  (opening, some(_)) = note.cut_text(" in {span}") else panic("the footnote has another span")
  minimum = opening.strip_prefix("Minimum ") else return terms
  Terms { ..terms, qualifier: stat_in(minimum), least: whole(minimum.cut(' ').0) }
}

fn add_up(lines: [Line], stat: Stat) -> Int? {
  if lines.all(line => line.figures.has(stat)) {
    lines.sum(line => line.figures[stat])
  } else {
    none
  }
}

// Returns those who qualify, with their figures, and those who can't be ranked.
fn work_out(terms: Terms) -> (List<(Text, F64)>, List<Text>) {
  var ranked = List<(Text, F64)>(), unranked = List<Text>()
  for player in archive.all_players() {
    var lines = player.lines.filter(line => terms.first <= line.year <= terms.last)
    reached = add_up(lines, terms.qualifier)
    if lines.is_empty() or (reached is some(count) and count < terms.least) { continue }
    played = lines.size
    if terms.skips_seasons and terms.divisor is some(stat) {
      lines.retain(line => line.figures.has(terms.counted) and line.figures.has(stat))
    }

    mark = if lines.size < played { "‡" } else { "" }
    divisor = if terms.divisor is some(stat) { add_up(lines, stat) } else { some(1) }
    surviving = lines.filter_map(line => line.figures.get(terms.qualifier)).sum()
    if surviving >= terms.least
        and add_up(lines, terms.counted) is some(amount)
        and divisor is some(per) {
      ranked.push((player.name() + mark, F64(amount) * terms.scale / F64(per)))
    } else {
      unranked.push(player.name())
    }
  }

  ranked.sort_with((a, b) => a.1 > b.1)
  (ranked, unranked)
}

fn expect_chart_matches_its_words(tab: BrowserTab) {
  (ranked, unranked) = work_out(read_terms(tab))
  shown = names(tab).map(name => name.replace("†", ""))
  expect shown == ranked[..min(10, ranked.size)].map(entry => entry.0)
  for i, printed in figures(tab) {
    decimals = (printed.replace("%", "").cut('.').1 else "").size
    expect (number(printed) - ranked[i].1).abs() <= 0.5001 / F64(10.pow(decimals))
  }

  note = footnote(tab)
  expect note.contains(" {ranked.size} who qualify")
  expect note.contains("are lost: {unranked.join(", ")}.") == not unranked.is_empty()
  expect headline(tab).ends_with("*") == note.contains("*")
  expect note.contains("†") == names(tab).any(name => name.contains("†"))
  expect note.contains("‡") == shown.any(name => name.ends_with("‡"))
  if ranked[0].1 > ranked[1].1 { expect headline(tab).contains(ranked[0].0.replace("‡", "")) }
}

test "a reader could rebuild any chart from its footnote" {
  set_time_limit(120s)
  tab = open_tab("/")
  var rng = random.new(each(1, 2, 3))
  for _ in 0..40 {
    step =
      "section[aria-label={["Measure", "Seasons", "Rate", "Minimum", "Records"][rng.below(5)]}]"
    option = css("{step} .option:nth-of-type({1 + rng.below(tab.count(css("{step} .option")))})")
    before = (subhead(tab), footnote(tab))
    was_blocked = tab.name_of(option).contains("blocked by")
    tab.click(option)
    if was_blocked {
      expect (subhead(tab), footnote(tab)) == before
      tab.click(css(".offer .primary"))
    }

    expect tab.attribute(option, "aria-pressed") == "true"
    expect_chart_matches_its_words(tab)
  }
}
