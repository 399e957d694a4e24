import ../records/players { Player }
import ./choices { Choices }
import ./standings { Score, standing }

// `player` is a position in the league's list of players.
pub data Entry { player: Size, score: Score }

pub fn qualifiers(league: [Player], choices: Choices) -> List<Entry> {
  claim result.size == count_qualified(league, choices)
  claim every entry in result {
    entry.player < league.size
      and standing(league[entry.player], choices) == :qualified(entry.score)
  }

  // Nobody is listed twice, so the count above means that nobody is left out.
  claim every i in 1..result.size { result[i - 1].player < result[i].player }

  var entries = List<Entry>()
  for player, candidate in league {
    if standing(candidate, choices) is :qualified(score) { entries.push(Entry { player, score }) }
  }

  entries
}

// Everyone who qualifies, best first.
pub fn rank(league: [Player], choices: Choices) -> List<Entry> {
  claim is_permutation(result, qualifiers(league, choices))
  claim result.sorted(is_ahead)

  var entries = qualifiers(league, choices)
  prove every a in entries {
    every b in entries {
      every c in entries { not is_ahead(a, c) or is_ahead(a, b) or is_ahead(b, c) }
    }
  } by {
    fractions_are_ordered(a.score, b.score, c.score)
  }

  prove is_strict_weak_order(entries, is_ahead)
  entries.sort_with(is_ahead)
  entries
}

fn is_ahead(a: Entry, b: Entry) -> Bool { a.score.beats(b.score) }

proof fn fractions_are_ordered(a: Score, b: Score, c: Score) {
  claim not a.beats(c) or a.beats(b) or b.beats(c)

  if not a.beats(b) and not b.beats(c) {
    prove a.amount * b.per * c.per <= b.amount * a.per * c.per
    prove b.amount * c.per * a.per <= c.amount * b.per * a.per
    prove a.amount * c.per * b.per <= c.amount * a.per * b.per
  }
}

pub fn count_qualified(league: [Player], choices: Choices) -> Int {
  league.count(player => standing(player, choices) is :qualified(_))
}

// Players who are exactly level share a place, and the places after it are skipped.
pub fn place_of(score: Score, entries: [Entry]) -> Int {
  claim if entries.sorted(is_ahead) {
    every i in 0..entries.size { (i + 1 < result) == entries[i].score.beats(score) }
  }

  prove every a in entries {
    every b in entries {
      not a.score.beats(score) or is_ahead(a, b) or b.score.beats(score)
    }
  } by {
    fractions_are_ordered(a.score, b.score, score)
  }

  1 + entries.partition_point(entry => entry.score.beats(score))
}
