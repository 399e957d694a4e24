// Keeps the chart in the page's address, so that it outlasts a reload and can be sent to someone.
import router
import widgets/toasts
import ./print/layout { Length, Press, Style, Width }
import ./records/seasons { Span }
import ./rules/choices { Choices, Measure, Minimum, Rate }
import ./rules/conflicts
import ./session
import ./words/reasons
import ./work { Setup, Work, can_feature }

// A link without this ending means "Complete only".
const surviving_ending = "-surviving"

fn write(setup: Setup) {
  (choices, style) = (setup.choices, setup.style)
  chart = [
    "{choices.measure.name}", "{choices.span.first}", "{choices.span.last}", "{choices.rate.name}",
    "{choices.minimum.name}", "{style.length.name}", "{style.width.name}", "{style.press.name}",
  ]
  ending = if choices.records == :surviving { surviving_ending } else { "" }
  if setup.featured is some(name) {
    router.replace("?chart={chart.join("-")}{ending}&player={name.replace(" ", "_")}")
  } else {
    router.replace("?chart={chart.join("-")}{ending}")
  }
}

fn parse(chart: Str, player: Text?) -> Setup? {
  stem = chart.strip_suffix(surviving_ending)
  [measure, first, last, rate, minimum, length, width, press] =
    (stem else chart).split('-').list() else return none
  Setup {
    choices: Choices {
      measure: try Measure.from_name(measure),
      span: try Span.between(try first.to_int(), try last.to_int()),
      rate: try Rate.from_name(rate),
      minimum: try Minimum.from_name(minimum),
      records: if stem is none { :complete } else { :surviving },
    },
    style: Style {
      length: try Length.from_name(length),
      width: try Width.from_name(width),
      press: try Press.from_name(press),
    },
    featured: player?.replace("_", " "),
  }
}

// A link is never mended, since she might then take a different chart for the one that was sent.
fn open_link(chart: Str, player: Text?) {
  claim before Work.restore(_, opened) { parse(chart, player) == opened }

  setup = parse(chart, player) else return turn_down("Part of it is missing or misspelled.")
  if session.restore(setup) { return }
  if setup.featured is some(name) and not can_feature(session.league, name) {
    return turn_down("Nobody in the league is called “{name}”.")
  }

  turn_down(reasons.reasons(conflicts.find(session.league, setup.choices), setup.choices))
}

fn turn_down(reason: Str) {
  toasts.show("The chart in that link can’t be shown. {reason}", kind: :warning, duration: 0s)
}

pub view AddressKeeper() {
  var has_opened = false

  task follow {
    restart on session.setup

    if @has_opened { return write(session.setup) }
    @has_opened = true
    (chart, player) = (router.query("chart"), router.query("player"))
    if chart is not none or player is not none { open_link(chart else "", player) }
  }
}
