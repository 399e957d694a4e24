import ../rules/conflicts
import ../rules/desk { Offer }
import ../session
import ../words/reasons

pub view OfferCard(offer: Offer) {
  live wanted = session.chosen.after(offer.pick)
  live found = conflicts.find(session.league, @wanted)

  <div id="offer" class="offer" role="alert" tabindex="-1">
    <p><strong>{reasons.verdict(@found, session.chosen, offer.pick)}</strong></p>
    <p>{reasons.reasons(@found, @wanted)}</p>
    <div class="answers">
      if offer.fix is some(fix) {
        <button class="primary small" on.click={session.accept_offer()}>
          {reasons.proposal(@wanted, fix)}
        </button>
      }
      <button class="ghost small" on.click={session.decline_offer()}>"Leave it"</button>
    </div>
  </div>
}
