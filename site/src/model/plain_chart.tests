// Every word and figure that a chart should have, by the plain model.
import ../records/history { Stat }
import ../records/players { Player }
import ../rules/choices { Choices, Measure }
import ./plain_rules { Career, Field, crosses_a_gap, field_of, keeps_up_with, needs_of }

pub data PlainRow { place: Text, name: Text, club: Text, seasons: Text, figure: Text }

pub data PlainChart {
  headline: Text,
  subhead: Text,
  rows: List<PlainRow>,
  inks: List<Text>,
  footnote: List<Text>,
}

pub fn chart_of(
  league: [Player],
  choices: Choices,
  length: Int,
  featured: Text? = none,
) -> PlainChart {
  var field = field_of(league, choices)
  field.qualified.sort_with((a, b) => lead(a, b) > 0)
  ranked = field.qualified
  top = ranked[..min(length, ranked.size)]
  extra = ranked[top.size..].filter(career => featured == career.name)
  shown = top + extra
  lit = if ranked.any(career => featured == career.name) {
    ranked.filter(career => featured == career.name)
  } else {
    ranked.filter(career => lead(career, ranked[0]) == 0)
  }

  PlainChart {
    headline: headline(league, field, choices),
    subhead: "{title(choices)}, {years(choices.span.first, choices.span.last)}",
    rows: shown.map(career => row(career, ranked, choices)),
    inks: shown.map(career => if lit.any(man => man.name == career.name) {
      "#c8450c"
    } else {
      "#d9c3a5"
    }),
    footnote: [terms(field, top, extra, choices)] + marks(field, shown, choices),
  }
}

pub fn PlainChart.as_text(self) -> Text {
  rows = @rows.map(row => "{row.place}. {row.name}, {row.figure}\n").join("")
  "{@headline}\n{@subhead}\n\n{rows}\n{@footnote.join("\n")}"
}

pub fn PlainChart.as_cells(self) -> List<List<Text>> {
  var cells: List<List<Text>> = [["Place", "Player", "Club", "Seasons", @subhead]]
  for row in @rows {
    cells.push([row.place, row.name, row.club, row.seasons, row.figure])
  }

  for paragraph in @footnote { cells.push([paragraph, "", "", "", ""]) }
  cells
}

pub fn years(first: Int, last: Int) -> Text {
  if first == last { "{first}" } else { "{first}–{last}" }
}

// This is above zero if a is ahead, and zero if they're level.
fn lead(a: Career, b: Career) -> Int { a.amount * b.per - b.amount * a.per }

fn row(career: Career, ranked: [Career], choices: Choices) -> PlainRow {
  tie = if ranked.count(other => lead(other, career) == 0) > 1 { "T" } else { "" }
  PlainRow {
    place: "{tie}{1 + ranked.count(other => lead(other, career) > 0)}",
    name: career.name
      + "†".repeat(Int(career.has_dagger))
      + "‡".repeat(min(career.dropped.size, 1)),
    club: career.club,
    seasons: years(career.first, career.last),
    figure: match (choices.rate, choices.measure) {
      (:total, _) => career.amount.with_commas()
      (:percentage, _) => "{quotient(100 * career.amount, career.per, 1)}%"
      (rate, measure) => quotient(
        career.amount * (if rate == :per_36 { 36 } else { 1 }),
        career.per,
        if measure is :points | :rebounds | :assists { 1 } else { 2 },
      )
    },
  }
}

// Divides to one more digit than is printed, and rounds by that digit.
fn quotient(amount: Int, per: Int, decimals: Int) -> Text {
  digits = ((amount * 10.pow(decimals + 1) / per + 5) / 10).zero_pad(decimals + 1)
  "{digits[..digits.size - decimals]}.{digits[digits.size - decimals..]}"
}

fn noun(stat: Stat) -> Text {
  match stat {
    :threes => "three-pointers"
    :three_attempts => "three-point attempts"
    :field_goal_attempts => "field-goal attempts"
    :free_throw_attempts => "free-throw attempts"
    else => stat.name.replace("_", " ")
  }
}

fn title(choices: Choices) -> Text {
  counted = noun(needs_of(choices).counted)
  capitalized = "{counted[..1].upper_ascii()}{counted[1..]}"
  match choices.rate {
    :total => "Total {counted}"
    :per_game => "{capitalized} per game"
    :per_36 => "{capitalized} per 36 minutes"
    :percentage => "Percentage of {counted} made"
  }
}

fn headline(league: [Player], field: Field, choices: Choices) -> Text {
  needs = needs_of(choices)
  is_clear = field.totals_below_minimum.all(total => total < field.qualified[0].amount)
  is_rivaled = league
    .filter(man => field.unranked.has("{man.given_name} {man.surname}"))
    .any(man => keeps_up_with(field.qualified[0], man, choices))
  minimum = "{needs.least.with_commas()} {needs.unit}"
  opening: Text = match (choices.rate, is_clear, is_rivaled) {
    (:per_game, _, false) => "Game for game, "
    (:per_game, _, true) => "Game for game, among those who can be ranked, "
    (:per_36, _, false) => "Minute for minute, "
    (:per_36, _, true) => "Minute for minute, among those who can be ranked, "
    (:total, false, false) => "Among those with {minimum}, "
    (:total, false, true) => "Among those with {minimum} who can be ranked, "
    (_, _, true) => "Among those who can be ranked, "
    (_, _, false) => ""
  }

  leaders = field.qualified.filter(career => lead(career, field.qualified[0]) == 0)
  who = if leaders.size > 2 {
    "{leaders.size} players"
  } else {
    leaders.map(career => career.name).join(" and ")
  }

  verb = match (leaders.size, choices.span.last) {
    (1, 2026) => "is"
    (1, _) => "was"
    (_, 2026) => "tie as"
    else => "tied as"
  }

  honor = crown(choices.measure, choices.rate == :percentage)
  "{opening}{who} {verb} the {honor} {era(choices)}{if field.unranked.is_empty() { "" } else { "*" }}"
}

table crown(measure: Measure, is_percentage: Bool) -> Str {
  :threes      | true => "surest three-point shooter"
  :field_goals | true => "surest shot"
  :free_throws | true => "surest free-throw shooter"
  :points      | _    => "top scorer"
  :rebounds    | _    => "top rebounder"
  :assists     | _    => "top playmaker"
  :blocks      | _    => "top shot blocker"
  :steals      | _    => "top ball thief"
  :turnovers   | _    => "most turnover-prone player"
  :threes      | _    => "top three-point scorer"
  :field_goals | _    => "top shot maker"
  :free_throws | _    => "top free-throw scorer"
}

fn era(choices: Choices) -> Text {
  (needs, first, last) = (needs_of(choices), choices.span.first, choices.span.last)
  on_record = List.filled_by(76, i => 1951 + i).filter(year => needs.can_count(year))
  match last - first + 1 {
    76 => if crosses_a_gap(choices) { "on record" } else { "of all time" }
    _ if on_record.all(year => first <= year <= last) => "on record"
    1 => "of {first}"
    10 if last % 10 == 9 => "of the {first}s"
    _ if last == 2026 => "since {first}"
    else => "from {first} to {last}"
  }
}

fn terms(field: Field, top: [Career], extra: [Career], choices: Choices) -> Text {
  (needs, span) = (needs_of(choices), years(choices.span.first, choices.span.last))
  var text = if needs.qualifier is some(stat) {
    "Minimum {needs.least.with_commas()} {noun(stat)} in {span}."
  } else {
    "All players in {span}, with no minimum."
  }

  size = field.qualified.size
  proviso = if field.unranked.is_empty() { "" } else { " and can be ranked" }
  text.add(
    if size > top.size {
      " Top {top.size} of {size} who qualify{proviso}."
    } else {
      " All {size} who qualify{proviso} are shown."
    }
  )
  last = top[top.size - 1]
  var tie = "with the last one shown"
  for career in extra {
    place = "No. {row(career, field.qualified, choices).place}".replace("No. T", "tied for No. ")
    text.add(" Also shown: {career.name}, {place}.")
    if lead(last, career) > 0 {
      tie = "for No. {1 + top.count(other => lead(other, last) > 0)}"
    }
  }

  cut = field.qualified[top.size..].count(
    career => lead(career, last) == 0 and extra.all(other => other.name != career.name)
  )
  if cut == 1 { text.add(" 1 more player is tied {tie}.") }
  if cut > 1 { text.add(" {cut} more players are tied {tie}.") }

  method = match choices.rate {
    :total => return text
    :per_game => "divided by total games"
    :per_36 => "divided by total minutes, times 36"
    :percentage => "made divided by total attempts"
  }

  text.add(" Total {noun(needs.counted)} {method}, ranked before rounding.")
  if crosses_a_gap(choices) or field.qualified.any(career => career.dropped.size > 0) {
    text.add(" Seasons with no record count toward neither the figure nor the minimum.")
  }

  for (stat, first, _, story) in stories {
    if crosses_a_gap(choices) and stat == needs.counted and first > 1951 { text.add(" {story}") }
  }

  text
}

fn marks(field: Field, shown: [Career], choices: Choices) -> List<Text> {
  var notes = List<Text>()
  if not field.unranked.is_empty() {
    notes.push("*Not ranked, because some of their figures are lost: {field.unranked.join(", ")}.")
  }

  if shown.any(career => career.has_dagger) {
    needs = needs_of(choices)
    played = shown
      .flat_map(career => career.played)
      .filter(year => year < choices.span.first or year > choices.span.last)
    told = stories
      .filter(((stat, _, _, _)) => stat == needs.counted or needs.divisor == stat)
      .filter(((_, first, last, _)) => played.any(year => first <= year <= last))
    notes.push(
      "†Also played in seasons that can’t be counted. {told.map(story => story.3).join(" ")}"
    )
  }

  men = shown
    .filter(career => career.dropped.size > 0)
    .map(career => "{career.name} ({in_runs(career.dropped)})")
  if men.size > 0 {
    notes.push("‡Leaves out seasons with no record: {men.join(", ")}.")
  }

  notes
}

fn in_runs(dropped: [Int]) -> Text {
  firsts = dropped.filter(year => not dropped.has(year - 1))
  lasts = dropped.filter(year => not dropped.has(year + 1))
  List.filled_by(firsts.size, i => years(firsts[i], lasts[i])).join(", ")
}

// Each has the first and last seasons of its gap.
const stories: List<(Stat, Int, Int, Text)> = [
  (:rebounds, 1951, 1955, "The league didn’t count rebounds until 1956."),
  (:assists, 1961, 1963, "The assists for 1961–1963 were lost in a fire at the league office."),
  (:blocks, 1951, 1967, "The league didn’t count blocks until 1968."),
  (:steals, 1951, 1969, "The league didn’t count steals until 1970."),
  (:steals, 1982, 1983, "Nobody counted steals in the scorers’ strike of 1982–1983."),
  (:minutes, 1951, 1973, "The league didn’t count minutes until 1974."),
  (:turnovers, 1951, 1978, "The league didn’t count turnovers until 1979."),
  (:threes, 1951, 1986, "There was no three-point line until 1987."),
]
