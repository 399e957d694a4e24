// The parts that every control is made of.
import icons { Icon }
import ../rules/choices { Control, Pick }
import ../rules/conflicts
import ../rules/desk { Desk }
import ../session
import ../words/reasons
import ./offer { OfferCard }

pub view Step(control: Control, title: Str, hint: Str, children: view()) {
  // The tabindex brings the focus back here when an offer that had it goes.
  <section class="step" aria-label={title} tabindex="-1">
    <header>
      <h2><span class="step-number" aria-hidden="true">"{Int(control) + 1}"</span>{title}</h2>
      <p>{hint}</p>
    </header>
    children()
    if session.offer is some(pending) and pending.pick.control() == control {
      <OfferCard offer={pending}/>
    }
  </section>
}

// A blocked option can still be pressed, since that's how she asks what would free it.
pub view Option(pick: Pick, text: Str) {
  claim before Desk.pick(_, picked) { picked == pick }

  live found = conflicts.find(session.league, session.chosen.after(pick))
  live is_blocked = not @found.is_empty()
  live blockers = reasons.blocker_names(@found, pick)

  <button
    class="option"
    class.blocked={@is_blocked}
    class.asked-for={session.offer?.pick == pick}
    aria-label={if @is_blocked { "{text}, blocked by {@blockers}" }}
    aria-pressed={session.chosen.has(pick)}
    on.click={
      session.choose(pick)
      if session.offer is none { return }
      Window.focus("offer")
      Window.scroll_into_view("offer")
    }
  >
    <span>{text}</span>
    if @is_blocked { <small><Icon name={icons.lock}/>"by {@blockers}"</small> }
  </button>
}
