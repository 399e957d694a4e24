// The editor's choices, and the only ways in which they can change.
import ../records/players { Player }
import ./choices { Choices, Pick }
import ./conflicts { is_allowed }
import ./fixes

// A blocked option that she asked for, and the choices that she could have it with.
pub data Offer { pick: Pick, fix: Choices? }

pub type Desk {
  pub readonly league: Frozen<List<Player>>,
  pub readonly choices: Choices,
  pub readonly offer: Offer? = none,
}
  claim is_allowed(@league, @choices)
  // An offer never outlives the choices that it was worked out from.
  claim if @offer is some(offer) {
    not is_allowed(@league, @choices.after(offer.pick))
      and offer.fix == fixes.smallest_fix(@league, @choices, offer.pick)
      and if offer.fix is some(fix) { is_allowed(@league, fix) }
  }

pub fn Desk.open(take league: List<Player>, choices: Choices) -> Desk? {
  claim (result is not none) == is_allowed(league, choices)
  claim if result is some(desk) { desk.choices == choices and desk.offer is none }

  if is_allowed(league, choices) { Desk { league: Frozen.of(league), choices } } else { none }
}

// Takes an option if it's free. If it's blocked, nothing changes, and she gets an offer.
pub fn Desk.pick(edit self, pick: Pick) {
  spec asked_for = (old @choices).after(pick)
  claim if is_allowed(@league, asked_for) {
    @choices == asked_for and @offer is none
  } else {
    @choices == old @choices and @offer?.pick == pick
  }

  if not @restore(@choices.after(pick)) {
    @offer = Offer { pick, fix: fixes.smallest_fix(@league, @choices, pick) }
  }
}

pub fn Desk.accept(edit self) {
  claim @choices == (old @offer?.fix else old @choices) and @offer is none

  if @offer?.fix is some(fix) { @choices = fix }
  @offer = none
}

pub fn Desk.decline(edit self) {
  claim @choices == old @choices and @offer is none

  @offer = none
}

// Takes a whole set of choices, as from Undo or a link, either exactly as it is or not at all.
pub fn Desk.restore(edit self, choices: Choices) -> Bool {
  claim result == is_allowed(@league, choices)
  claim @choices == if result { choices } else { old @choices }
  claim if result { @offer is none } else { identical(self, old self) }

  if not is_allowed(@league, choices) { return false }
  @choices = choices
  @offer = none
  true
}
