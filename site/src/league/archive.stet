// The league's archive: every career, less whatever was never counted or has been lost.
import random { Rng }
import ../records/history { Stat }
import ../records/players { Line, Player }
import ../records/seasons { Year, first_year, last_year }
import ./careers
import ./roster { Profile }

const seed = 1951

fn has_survived(club: Str, year: Year, stat: Stat) -> Bool {
  history.is_recorded(stat, year)
    and not history.lost_pages.any(
      page => page.year == year and page.stat == stat and page.club == club
    )
}

fn career(edit rng: Rng, profile: Profile) -> Player {
  skill = careers.skill_of(edit rng, profile)
  var lines = List<Line>()
  for played in 0..profile.seasons {
    year = Year.of(profile.debut + played) else break
    var figures = careers.play_season(edit rng, profile, skill, year)
    figures.retain((stat, _) => has_survived(profile.club, year, stat))
    lines.push(Line { year, figures })
  }

  Player { given_name: profile.given_name, surname: profile.surname, club: profile.club, lines }
}

// The seed is fixed, so everyone who opens the page gets the same league.
pub fn all_players() -> List<Player> {
  var rng = random.new(seed)
  roster.everyone(edit rng, first_year, last_year).map(profile => career(edit rng, profile))
}
