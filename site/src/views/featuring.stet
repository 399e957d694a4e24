import ../session
import ../words/fact_check
import ../work { Work }

// The line above the chart. It's no part of the picture, so no export has it.
pub view Featuring() {
  claim before Work.feature(_, name) { name is none }

  if session.league.first_where(player => session.featured == player.name()) is some(player) {
    <div class="featuring">
      <p role="status">{fact_check.featuring(player, session.chosen)}</p>
      <button class="small" on.click={session.feature(none)}>"Clear"</button>
    </div>
  }
}
