// Links to charts. This shares no code with address.stet, so that a test notices if an old link
// stops working.
import ../rules/choices { Records }

// `chart` gives the measure, the first and last seasons, the rate and the minimum.
pub fn link(
  chart: Str,
  style: Str = "top_10-wide-color",
  records: Records = :complete,
  featured: Text? = none,
) -> Text {
  ending = if records == :surviving { "-surviving" } else { "" }
  player = if featured is some(name) { "&player={name.replace(" ", "_")}" } else { "" }
  "/?chart={chart}-{style}{ending}{player}"
}

expect link("points-1951-2026-total-anyone")
  == "/?chart=points-1951-2026-total-anyone-top_10-wide-color"

expect link(
  "blocks-1968-2026-per_game-games_400",
  style: "top_5-narrow-mono",
  records: :surviving,
  featured: "Jerome Ingalls",
) == "/?chart=blocks-1968-2026-per_game-games_400-top_5-narrow-mono-surviving&player=Jerome_Ingalls"
