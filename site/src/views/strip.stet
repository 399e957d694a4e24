// The strip of seasons: a row for each kind of record, showing where it runs out.
import icons { Icon }
import ../records/history { Cause, Stat }
import ../records/seasons { Span, all_time, first_year, last_year }
import ../session

// Games and shots have been kept for as long as points, so one row stands for them all.
table Track | label: Str       | stat: Stat {
  scoring   | "Games, scoring" | :points
  assists   | "Assists"        | :assists
  rebounds  | "Rebounds"       | :rebounds
  blocks    | "Blocks"         | :blocks
  steals    | "Steals"         | :steals
  minutes   | "Minutes"        | :minutes
  turnovers | "Turnovers"      | :turnovers
  threes    | "Three-pointers" | :threes
}

table track_of(stat: Stat) -> Track {
  :games or :points                    => :scoring
  :field_goals or :field_goal_attempts => :scoring
  :free_throws or :free_throw_attempts => :scoring
  :assists                             => :assists
  :rebounds                            => :rebounds
  :blocks                              => :blocks
  :steals                              => :steals
  :minutes                             => :minutes
  :turnovers                           => :turnovers
  :threes or :three_attempts           => :threes
}

// `refused` is a span that she has asked for, and that's blocked.
pub view Strip(refused: Span?) {
  <div class="strip" role="group" aria-label="Where the records run out">
    for track in Track.all { <TrackRow track={track}/> }
    <div class="frames" aria-hidden="true">
      <Frame span={session.chosen.span} class="chosen"/>
      if refused is some(span) { <Frame span={span} class="refused"/> }
    </div>
    <div class="axis" aria-hidden="true">
      for year in 1960..=last_year by 10 {
        <span style.left="{percent(year - first_year) + percent(1) / 2.0}%">"{year}"</span>
      }
    </div>
  </div>
}

fn percent(season_count: Int) -> F64 { 100.0 * F64(season_count) / F64(all_time.size()) }

view Frame(span: Span, ...div) {
  <div
    style.left="{percent(span.first - first_year)}%"
    style.width="{percent(span.size())}%"
    ...
  ></div>
}

// All that a row's marks have to say, for someone who can't point at them.
fn story_of(stat: Stat) -> Text {
  sentences = history.gaps_in(stat, all_time).map(gap => gap.explanation())
    + history.lost_pages.filter(page => page.stat == stat).map(page => page.explanation())
  if sentences.is_empty() { "Kept in every season." } else { sentences.join(" ") }
}

view TrackRow(track: Track) {
  live is_needed = Stat.all.any(stat => track_of(stat) == track and session.chosen.relies_on(stat))
  live gaps = history.gaps_in(track.stat, all_time)

  <div class="track track-{track.name}" class.needed={@is_needed}>
    <span class="track-name">{track.label}</span>
    <div
      class="cells"
      role="img"
      tabindex="0"
      aria-label={story_of(track.stat)}
      data-tip={story_of(track.stat)}
    >
      for year in first_year..=last_year {
        if history.is_recorded(track.stat, year) {
          <Cell
            stat={track.stat}
            year={year}
            is_counted={@is_needed and session.chosen.span.has(year)}
          />
        } else if @gaps.first_where(gap => gap.span.first == year) is some(gap) {
          <span
            class="gap gap-{gap.cause.name}"
            style.width="{percent(gap.span.size())}%"
            data-tip={gap.explanation()}
          >
            <GapMark cause={gap.cause} span={gap.span}/>
          </span>
        }
      }
    </div>
  </div>
}

view Cell(stat: Stat, year: Int, is_counted: Bool) {
  live lost = history.lost_pages.first_where(page => page.stat == stat and page.year == year)

  <span
    class="cell"
    class.counted={is_counted}
    class.torn={@lost is not none}
    data-tip={@lost.map(page => page.explanation())}
  ></span>
}

view GapMark(cause: Cause, span: Span) {
  match cause {
    // A gap of a few seasons has no room for words.
    :not_yet_counted => if span.size() > 10 { "pre-{span.last + 1}" }
    :no_line => "no line until {span.last + 1}"
    :fire => <Icon name={icons.flame}/>
    :strike => <Icon name={icons.x}/>
  }
}
