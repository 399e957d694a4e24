// Why an offer changes more than the choices that its option is said to be blocked by.
import ../records/players { Player }
import ./choices { Choices, Control, Pick }
import ./conflicts { Conflict, blockers, find, is_named }
import ./fixes { smallest_fix }

// A choice that would block the option next. `kept` is the offered chart, with that one choice as
// she has it, and `found` is what's wrong with that.
pub data Obstacle { key control: Control, kept: Choices, found: List<Conflict> }

pub fn further(league: [Player], current: Choices, pick: Pick, fix: Choices) -> List<Obstacle> {
  // There's one for just those choices that the offer changes, and that haven't been named.
  claim every control: Control {
    (any obstacle in result { obstacle.control == control })
      == (fix.picked(control) != current.after(pick).picked(control)
        and not is_named(control, league, current, pick))
  }

  claim every obstacle in result {
    obstacle.kept == fix.after(current.after(pick).picked(obstacle.control))
      and obstacle.found == find(league, obstacle.kept)
  }

  wanted = current.after(pick)
  named = blockers(find(league, wanted), pick.control())
  unnamed = wanted.differences(fix).filter(control => not named.has(control))

  prove every control: Control {
    unnamed.has(control)
      == (fix.picked(control) != wanted.picked(control) and not named.has(control))
  }

  obstacles = unnamed.map(control => {
    kept = fix.after(wanted.picked(control))
    Obstacle { control, kept, found: find(league, kept) }
  })

  prove every control: Control {
    unnamed.has(control) == any obstacle in obstacles { obstacle.control == control }
  }

  obstacles
}

// If any one choice that an offer changes stayed as she has it, that choice would block the offered
// chart. So an obstacle always has a reason, and it's about the right choice.
pub proof fn every_change_has_a_reason(
  league: [Player],
  current: Choices,
  pick: Pick,
  fix: Choices,
  control: Control,
) {
  require smallest_fix(league, current, pick) == fix
  require control != pick.control() and fix.picked(control) != current.picked(control)

  spec kept = fix.after(current.picked(control))
  claim blockers(find(league, kept), pick.control()).has(control)

  // If she could keep that choice, there would be a smaller fix.
  prove kept.has(pick) and kept.after(pick) == kept and kept.after(fix.picked(control)) == fix
  if conflicts.is_allowed(league, kept) { fixes.no_fix_is_smaller(league, current, pick, kept) }
  conflicts.names_whatever_would_free_it(league, kept, pick, fix.picked(control))
}
