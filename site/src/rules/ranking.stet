import ../records/players { Player }
import ./choices { Choices }
import ./standings { Score, standing }

// `player` is a position in the league's list of players.
pub data Entry { player: Size, score: Score }

pub fn qualifiers(league: [Player], choices: Choices) -> List<Entry> {
  claim result.size == count_qualified(league, choices)
  claim every entry in result {
    entry.player < league.size
      and standing(league[entry.player], choices) == :qualified(entry.score)
  }

  // Nobody is left out, and nobody is listed twice.
  claim every i, player in league {
    if standing(player, choices) is :qualified(_) {
      any entry in result { entry.player == i }
    }
  }

  claim every i in 1..result.size { result[i - 1].player < result[i].player }

  var entries = List<Entry>()
  for player, candidate in league {
    if standing(candidate, choices) is :qualified(score) { entries.push(Entry { player, score }) }
  }

  entries
}

// Everyone who qualifies, best first.
pub fn rank(league: [Player], choices: Choices) -> List<Entry> {
  claim is_permutation(result, qualifiers(league, choices))
  claim result.sorted(is_ahead)

  var entries = qualifiers(league, choices)
  entries.sort_with(is_ahead)
  entries
}

fn is_ahead(a: Entry, b: Entry) -> Bool { a.score.beats(b.score) }

pub fn count_qualified(league: [Player], choices: Choices) -> Int {
  league.count(player => standing(player, choices) is :qualified(_))
}

// Players who are exactly level share a place, and the places after it are skipped.
pub fn place_of(score: Score, entries: [Entry]) -> Int {
  claim if entries.sorted(is_ahead) {
    every i in 0..entries.size { (i + 1 < result) == entries[i].score.beats(score) }
  }

  1 + entries.partition_point(entry => entry.score.beats(score))
}

pub proof fn places_follow_figures(entries: [Entry], a: Entry, b: Entry) {
  require entries.sorted(is_ahead) and entries.has(a) and entries.has(b)
  claim (place_of(a.score, entries) < place_of(b.score, entries)) == a.score.beats(b.score)

  // Whoever is listed first in a's place doesn't beat him, so beats b only if he does too.
  standings.nobody_slips_between(entries[place_of(a.score, entries) - 1].score, a.score, b.score)
}
