// Compares whole charts with the plain model, without a page, so that it can try many.
import csv
import random
import ../helpers/samples { player, season, years }
import ../league/archive
import ../print/formats
import ../records/history { Stat }
import ../records/players { Player }
import ../records/seasons { Span, Year }
import ../rules/board { Board }
import ../rules/choices { Choices, Control, Measure, Minimum, Rate, Records }
import ../rules/conflicts
import ../words/headline { headline }
import ../words/reasons
import ./plain_chart { chart_of }
import ./plain_rules { at_fault, needs_of, surviving }

// The long spans begin and end beside the gaps. Single seasons have the most ties.
const long_spans: List<(Int, Int)> = [
  (1951, 2026), (1951, 1960), (1956, 2026), (1964, 2025), (1968, 2026), (1970, 1981), (1974, 2026),
  (1979, 2026), (1987, 2026), (1990, 1999), (1960, 1964), (1961, 1984), (1970, 1983), (1981, 1984),
  (1974, 1990), (1968, 1974),
]

const spans: List<(Int, Int)> = long_spans + List.filled_by(76, i => (1951 + i, 1951 + i))

// The comparison shows little about any of these unless some chart has it.
const rarities: List<Text> = [
  "of all time", "on record", "of 1984*", "of the 1990s", "since 1968", "from 1951 to 1960",
  " tied as ", "\nT2. ", "1 more player is tied", "more players are tied", "who qualify are shown",
  "*Not ranked", "in a fire", "strike", "no three-point line", "Among those with", "can be ranked",
  "Among those who", "games who can be ranked", "game, among those", "minute, among those",
]

const rarities_of_what_survives: List<Text> = [
  "of all time", "playmaker on record", "†‡", "(1982–1984)", "nor the minimum.\n",
  "minimum. The assists", "minimum. Nobody counted", "*Not ranked", "among those who",
]

test "every mix of choices has the model's faults, or else its chart, word for word" {
  set_time_limit(300s)
  (league, records) = (archive.all_players(), each(Records.complete, Records.surviving))
  var unseen = if records == :complete { copy rarities } else { copy rarities_of_what_survives }
  var charts = 0
  for (first, last) in spans {
    for measure in Measure.all {
      for rate in Rate.all {
        for minimum in Minimum.all {
          choices = Choices { measure, span: years(first, last), rate, minimum, records }
          found = conflicts.find(league, choices)
          expect Control.all.filter(control => found.any(conflict => conflict.involves(control)))
            == at_fault(league, choices)
          if not found.is_empty() { continue }

          charts += 1
          length = [5, 10, 15][charts % 3]
          (board, expected) = (Board(league, choices, length), chart_of(league, choices, length))
          text = formats.plain_text(board)
          expect text == expected.as_text()
          expect csv.rows(formats.spreadsheet(board), ',') == expected.as_cells()
          unseen.retain(words => not text.contains(words))
        }
      }
    }
  }

  expect unseen == []
}

// With so few different figures, most charts have ties, zeros and holes.
fn patchy_league(seed: u32) -> List<Player> {
  var rng = random.new(seed)
  List.filled_by(12, number => {
    var lines = [season(1990, []), season(2026, [])]
    for edit line in lines {
      for stat in Stat.all {
        if rng.below(20) > 0 { line.figures[stat] = 800 * rng.below(3) }
      }
    }

    player("No{number}", lines[rng.below(2)..])
  })
}

test "a league of ties, zeros and lost figures has the model's charts" (
  seed: u32,
  measure: Measure,
) {
  (league, records) = (patchy_league(seed), each(Records.complete, Records.surviving))
  for rate in Rate.all {
    for minimum in Minimum.all {
      choices = Choices { measure, span: years(1990, 2025 + seed % 2), rate, minimum, records }
      is_sound = at_fault(league, choices).is_empty()
      expect conflicts.is_allowed(league, choices) == is_sound
      if not is_sound { continue }
      expect formats.plain_text(Board(league, choices, 5)) == chart_of(league, choices, 5).as_text()
    }
  }
}

// Some of these men are listed, some have no room, and some aren't ranked.
test "featuring any man in a league of ties, zeros and lost figures gives the model's chart" (
  seed: u32,
  measure: Measure,
) {
  league = patchy_league(seed)
  for (rate, records) in [(Rate.total, Records.complete), (Rate.per_game, Records.surviving)] {
    choices = Choices {
      measure,
      span: years(1990, 2025 + seed % 2),
      rate,
      minimum: :games_50,
      records,
    }

    if not at_fault(league, choices).is_empty() { continue }
    for man in league { expect_featured(league, choices, 5, man) }
  }
}

test "featuring any man in the archive gives the model's chart" {
  set_time_limit(120s)
  league = archive.all_players()
  choices = each(
    Choices { measure: :blocks, span: years(1972, 1972), rate: :total, minimum: :anyone },
    Choices {
      measure: :steals,
      span: years(1970, 2026),
      rate: :per_game,
      minimum: :games_400,
      records: :surviving,
    },
  )
  for man in league { expect_featured(league, choices, 10, man) }
}

fn expect_featured(league: [Player], choices: Choices, length: Size, man: Player) {
  board = Board(league, choices, length, featured: man.name())
  expected = chart_of(league, choices, length, featured: man.name())
  expect formats.plain_text(board) == expected.as_text()
  expect csv.rows(formats.spreadsheet(board), ',') == expected.as_cells()
}

test "a bare count of those who qualify is everyone who reaches the minimum" (
  seed: u32,
  measure: Measure,
) {
  league = patchy_league(seed)
  choices = Choices {
    measure,
    span: years(1990, 2025 + seed % 2),
    rate: :total,
    minimum: :games_800,
  }

  reach_it = league.count(
    man => man.lines.any(
      line => line.year <= choices.span.last
        and line.figures.get(:games) is some(games)
        and games >= 800
    )
  )

  found = conflicts.find(league, choices)
  words = if found.is_empty() {
    formats.plain_text(Board(league, choices, each(5, 15)))
  } else {
    reasons.reasons(found, choices).replace(" with 800 games in {choices.span.label()}", "")
  }

  for count in 0..=league.size {
    bare = [
      " {count} who qualify.",
      " {count} who qualify are",
      " {count} players would qualify, and",
    ]
    if bare.any(phrase => words.contains(phrase)) { expect count == reach_it }
  }
}

test "the records never contradict the headline of a chart of totals" (
  first: Year,
  length: u8,
  measure: Measure,
) {
  set_time_limit(120s)
  expect_uncontradicted(years(first, min(first + length % 20, 2026)), measure)
}

// A span that's drawn at random seldom has an unranked man near the top.
test "the records contradict no headline of totals in a short span around a club's lost page" {
  set_time_limit(120s)
  (year, measure) = each((1958, Measure.rebounds), (1972, Measure.blocks), (1984, Measure.points))
  for first in year - 4..=year {
    for last in year..=year + 4 { expect_uncontradicted(years(first, last), measure) }
  }
}

fn expect_uncontradicted(span: Span, measure: Measure) {
  league = archive.all_players()
  for minimum in Minimum.all {
    choices = Choices { measure, span, rate: :total, minimum }
    if not conflicts.is_allowed(league, choices) { continue }
    board = Board(league, choices, 5)
    (words, needs) = (headline(board), needs_of(choices))
    for man in league {
      if surviving(man.lines, needs.counted, span) < board.field[0].score.amount { continue }

      // He has as many as the leader, so the headline has to crown him or to set him aside.
      is_set_aside = if board.unranked.has(man.name()) {
        words.contains(" who can be ranked, ") and words.ends_with("*")
      } else {
        words.contains("with {needs.least.with_commas()} ")
      }

      expect is_set_aside or board.leaders().any(row => row.name == man.name())
    }
  }
}
