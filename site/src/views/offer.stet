import ../rules/conflicts
import ../rules/desk { Desk, Offer }
import ../rules/fixes
import ../rules/obstacles
import ../session
import ../words/reasons

pub view OfferCard(offer: Offer) {
  // Besides its fix, an offer can only suggest other seasons.
  claim before Desk.pick(_, picked) { picked is :seasons(_) }

  live wanted = session.chosen.after(offer.pick)
  live found = conflicts.find(session.league, @wanted)

  // Someone who overshoots the records may just want as much of them as there is.
  live nearby = if offer.pick is :seasons(_) {
    fixes.nearest_span(session.league, @wanted)
  } else {
    none
  }

  <div id="offer" class="offer" role="alert" tabindex="-1">
    <p><strong>{reasons.verdict(@found, session.chosen, offer.pick)}</strong></p>
    <p>{reasons.reasons(@found, @wanted)}</p>
    if offer.fix is some(fix) {
      for obstacle in obstacles.further(session.league, session.chosen, offer.pick, fix) {
        <p class="further"><strong>{reasons.further_verdict(obstacle, @wanted)}</strong></p>
        <p>{reasons.reasons(obstacle.found, obstacle.kept)}</p>
      }
    }
    <div class="answers">
      if offer.fix is some(fix) {
        <button class="primary small" on.click={session.accept_offer()}>
          {reasons.proposal(@wanted, fix)}
        </button>
      }
      if @nearby is some(span) and span != session.chosen.span {
        <button class="small" on.click={session.choose(:seasons(span))}>
          "Use {span.label()} instead"
        </button>
      }
      <button class="ghost small" on.click={session.decline_offer()}>"Leave it"</button>
    </div>
  </div>
}
