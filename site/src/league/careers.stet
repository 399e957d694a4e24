// Plays out a career, as it really happened, whether or not anyone was counting.
import random { Rng }
import ../records/history { Stat }
import ../records/players { Count }
import ./roster { Gift, Position, Profile }

// How often a player does each thing in 36 minutes, and the share of his shots that go in.
pub type Skill {
  shots: F64,
  rebounds: F64,
  assists: F64,
  blocks: F64,
  steals: F64,
  share_of_threes: F64,
  two_point_aim: F64,
  three_point_aim: F64,
  free_throw_aim: F64,
}

fn usual(position: Position, guard: F64, wing: F64, center: F64) -> F64 {
  match position {
    :guard => guard
    :wing => wing
    :center => center
  }
}

// A factor within `spread` of 1.
fn luck(edit rng: Rng, spread: F64) -> F64 { 1.0 + spread * (2.0 * rng.float() - 1.0) }

fn knack(edit rng: Rng, profile: Profile, gift: Gift, boost: F64) -> F64 {
  spread = (boost - 1.0) / 2.5
  match profile.gifts.count(own => own == gift) {
    0 => luck(edit rng, spread)
    1 => boost * luck(edit rng, spread / 4.0)
    else => 1.25 * boost * luck(edit rng, spread / 4.0)
  }
}

pub fn skill_of(edit rng: Rng, profile: Profile) -> Skill {
  position = profile.position
  touch = knack(edit rng, profile, :shooting, 1.2)
  Skill {
    shots: usual(position, 13.5, 14.5, 12.0) * knack(edit rng, profile, :scoring, 1.5),
    rebounds: usual(position, 3.8, 6.6, 10.0) * knack(edit rng, profile, :rebounding, 1.5),
    assists: usual(position, 5.8, 3.0, 2.2) * knack(edit rng, profile, :passing, 1.8),
    blocks: usual(position, 0.25, 0.75, 1.6) * knack(edit rng, profile, :blocking, 2.15),
    steals: usual(position, 1.4, 1.15, 0.7) * knack(edit rng, profile, :stealing, 1.75),
    share_of_threes: usual(position, 0.42, 0.34, 0.03) * touch,
    two_point_aim: usual(position, 0.46, 0.48, 0.52) * luck(edit rng, 0.1),
    three_point_aim: usual(position, 0.355, 0.345, 0.28) * touch,
    free_throw_aim: usual(position, 0.8, 0.77, 0.66) * touch.sqrt() * luck(edit rng, 0.04),
  }
}

fn scheduled_games(year: Int) -> Int { min(60 + (year - 1951), 80) }

// He builds up over his first seasons, and fades over his last.
fn form(profile: Profile, year: Int) -> F64 {
  played = year - profile.debut
  left = profile.seasons - 1 - played
  min(1.0, min(0.78 + 0.11 * F64(played), 0.7 + 0.1 * F64(left)))
}

fn whole(amount: F64) -> Count { amount.round().to_int_clamped(0, 100_000) }

pub fn play_season(edit rng: Rng, profile: Profile, skill: Skill, year: Int) -> Map<Stat, Count> {
  is_injured = rng.chance(0.07)
  games: Count = if is_injured { rng.between(3, 30) } else { scheduled_games(year) - rng.below(12) }
  minutes = whole(F64(games * profile.minutes_a_game) * form(profile, year) * luck(edit rng, 0.05))
  stints = F64(minutes) / 36.0

  var figures = shoot(edit rng, skill, stints, year)
  figures[:games] = games
  figures[:minutes] = minutes
  figures[:rebounds] = whole(stints * skill.rebounds * luck(edit rng, 0.1))
  figures[:assists] = whole(stints * skill.assists * luck(edit rng, 0.12))
  figures[:blocks] = whole(stints * skill.blocks * luck(edit rng, 0.15))
  figures[:steals] = whole(stints * skill.steals * luck(edit rng, 0.15))
  slips = 0.1 * skill.shots + 0.2 * skill.assists
  figures[:turnovers] = whole(stints * slips * luck(edit rng, 0.12))
  figures
}

fn shoot(edit rng: Rng, skill: Skill, stints: F64, year: Int) -> Map<Stat, Count> {
  // The three-pointer took forty years to catch on.
  fashion = if year < 1987 { 0.0 } else { 0.22 + 0.02 * F64(year - 1987) }
  shots = stints * skill.shots * luck(edit rng, 0.1)
  three_attempts = whole(shots * skill.share_of_threes * fashion)
  two_attempts = whole(shots - F64(three_attempts))
  free_throw_attempts = whole(shots * 0.3 * luck(edit rng, 0.2))
  threes = whole(F64(three_attempts) * skill.three_point_aim * luck(edit rng, 0.1))
  twos = whole(F64(two_attempts) * skill.two_point_aim * luck(edit rng, 0.05))
  free_throws = whole(F64(free_throw_attempts) * skill.free_throw_aim * luck(edit rng, 0.04))

  var figures = Map<Stat, Count>()
  figures[:points] = 3 * threes + 2 * twos + free_throws
  figures[:field_goals] = threes + twos
  figures[:field_goal_attempts] = three_attempts + two_attempts
  figures[:threes] = threes
  figures[:three_attempts] = three_attempts
  figures[:free_throws] = free_throws
  figures[:free_throw_attempts] = free_throw_attempts
  figures
}
