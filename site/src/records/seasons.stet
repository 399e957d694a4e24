// A season is named by the year in which it was played.
pub const first_year = 1951
pub const last_year = 2026

pub type Year = Int where first_year <= it <= last_year

// A run of seasons, including both ends.
pub data Span { first: Year, last: Year } where first <= last

pub const all_time = Span { first: first_year, last: last_year }

// Returns none unless the league played in both years, and they're in order.
pub fn Span.between(first: Int, last: Int) -> Span? {
  if first_year <= first <= last <= last_year { Span { first, last } } else { none }
}

pub fn Span.has(self, year: Int) -> Bool { @first <= year <= @last }

pub fn Span.size(self) -> Int { @last - @first + 1 }

pub fn Span.overlaps(self, other: Span) -> Bool { @first <= other.last and other.first <= @last }

// How many seasons the two ends have to move, in all, to turn one span into the other.
pub fn Span.distance(self, other: Span) -> Int {
  (@first - other.first).abs() + (@last - other.last).abs()
}

pub fn Span.label(self) -> Text {
  if @first == @last { "{@first}" } else { "{@first}–{@last}" }
}

// Joins each run of consecutive years into one span.
pub fn runs(years: [Year]) -> List<Span> {
  claim every year: Year {
    years.has(year) == any run in result { run.has(year) }
  }

  var found = List<Span>()
  for year in years {
    if found.last() is some(run) and run.last + 1 == year {
      found[found.size - 1] = Span { first: run.first, last: year }
    } else {
      found.push(Span { first: year, last: year })
    }
  }

  found
}

expect runs([1972, 1982, 1983, 1984, 1986]).map(run => run.label()) == ["1972", "1982–1984", "1986"]
