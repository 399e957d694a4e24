import ../records/players { Player }
import ../records/seasons { all_time }
import ../rules/choices { Choices }
import ../session
import ../words/fact_check
import ../words/figures
import ../work { Work }

pub view PlayerCard(player: Player, choices: Choices) {
  live career = fact_check.season_by_season(player, choices)
  live best = @career.filter_map(season => season.score).max_by(score => score.value())

  <article id="player-card" class="player-card" aria-label="A player’s record">
    <header>
      <h3>
        {player.name()}
        if player.seasons_in(all_time) is some(span) {
          <small>" {player.club}, {span.label()}"</small>
        }
      </h3>
      <FeatureButton name={player.name()}/>
    </header>
    <p class="verdict" role="status">{fact_check.verdict(player, choices)}</p>
    <h4>"{figures.title(choices)}, by season. Those in color are inside your span."</h4>
    <ol>
      for season in @career {
        <li class.outside={not choices.span.has(season.year)}>
          <span>"{season.year} "</span>
          if season.score is some(score) and @best is some(best) {
            <span><span class="length" style.width="{100.0 * score.share_of(best)}%"></span></span>
            <b>"{figures.figure(score, choices)} "</b>
            if choices.rate != :total { <span class="working">{season.note}</span> }
          } else {
            <span class="unknown">{season.note}</span>
          }
        </li>
      }
    </ol>
  </article>
}

pub view FeatureButton(name: Text) {
  claim before Work.feature(_, featured) { featured == name }

  <button class="small" aria-pressed={session.featured == name} on.click={session.feature(name)}>
    "Feature him"
  </button>
}
