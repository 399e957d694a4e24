// Helpers for writing small leagues by hand.
import ./history { Stat }
import ./players { Count, Line, Player }
import ./seasons { Span, Year }

pub fn years(first: Int, last: Int) -> Span {
  Span.between(first, last) else panic("that isn't a span")
}

pub fn season(year: Year, figures: [(Stat, Count)]) -> Line {
  Line { year, figures: Map.of(figures, entry => entry) }
}

pub fn player(surname: Str, lines: [Line]) -> Player {
  Player { given_name: "Al", surname, club: "Pilots", lines }
}
