# Fair Leaderboard Builder

A chart builder for a basketball desk. It only allows comparisons that the patchy records of the
invented Meridian Basketball League (1951–2026, 504 players) can support.

Choose a measure, a span of seasons, a rate and a qualifying minimum. The chart, its headline and
its footnote are rewritten as you go. A locked option says which choice blocks it. Press it to see
why, and the smallest change that would free it. Export the chart as SVG, PNG, CSV or text, or send
someone the page's address. The fact check, below the chart, says where any player stands and why.

It's written in Stet, whose pages are experimental. It has no server, and has only been tried in
Chromium. These commands need Node 22.15 or later, and some of the tests need Chromium.

    stet run --watch    # serves the page
    stet prove          # proves the claims
    stet test           # runs the tests
    stet release        # writes the site to site/dist

## The records

| Statistic | Kept from | Missing for everyone | Missing for one club |
|-|-|-|-|
| Games, points, field goals, free throws | 1951 | | |
| Assists | 1951 | 1961–1963, a fire | |
| Rebounds | 1956 | | Pilots, 1958 |
| Blocks | 1968 | | Foundrymen, 1972 |
| Steals | 1970 | 1982–1983, a strike | |
| Minutes | 1974 | | Comets, 1984 |
| Turnovers | 1979 | | |
| Three-pointers | 1987 | | |

## The rules, and how each is checked

The proofs cover the rules' functions, for any list of players and for calls that return. No proof
covers what a view draws, or which function a button calls.

**A figure that nobody recorded never counts as zero.**
Proved: the choices never include a season in which the league lacked a statistic that they need,
and a player with a needed figure missing is never ranked. Only tested: which statistics each rate
and minimum need, that sound choices aren't refused, and that a player's card shows a missing season
as missing.

**Career rates come from summed totals.**
Proved: a player's figure is his sum over the span, divided for a rate by another such sum. The
ranking has everyone who qualifies, once each, in order of the exact fractions. Only tested:
scaling, rounding and the lengths of the bars.

**A blocked option names what blocks it, and offers the smallest change.**
Proved: at least one other choice is always named. The offer includes the option, is allowed, and is
no larger than any other change that would work, and there's an offer whenever one exists. Only
tested: that the right choices are named, the wording, and that in this league one always exists.

**None of her choices changes without her say.**
Proved: picking a free option changes just that choice, and picking a blocked one or declining an
offer changes none. Accepting applies exactly the offer, which is never out of date. Choices from a
link or from Undo are taken whole or not at all. Only tested: the buttons, the slider, Undo's
history, and reading a link.

**The footnote describes exactly the chart on show.**
The bars, the headline and the footnote are all made from one value. Proved: the footnote's list of
facts has that value's minimum, span and counts, and has the method, a tie that was cut, the unranked
players and the dagger just when each applies. Only tested: the sentences, the headline, who gets a
dagger, that nobody is wrongly listed as unranked, and counting a cut tie. One test makes 120 random
choices, and rebuilds each chart from its printed words with a separate, plain model.

The exports, the strip of seasons and the fact check are only tested.

## What was decided where the brief is silent

- A change is smaller if it touches fewer choices, then if it keeps the measure, and then if it takes
  fewer steps. A step is one season, one place along the measures or the rates, one level of minimum,
  or a change in the minimum's unit.
- A player whose club lost a needed figure is left unranked, even if the rest of his career is known.
  The footnote names him, unless he's known to miss the minimum, and the headline gets an asterisk.
- A rate needs a minimum, a percentage needs a minimum of attempts, and a chart needs five players
  who qualify. A minimum counts only what's inside the span.
- The per-minute rate is printed per 36 minutes, as basketball usually has it.
- Only exact ties share a place.
- A drag, or an arrow key that's held down, is one choice: the span where she lets go. The chart
  follows the thumb over free spans. Over a blocked one it goes back to where the drag began.
- A link to a chart that isn't allowed is refused with the reason, and is never mended.

## The code

It's all in site/src. records/ has the seasons, the gaps and a player's totals, and league/ invents
the players from a fixed seed. rules/ has the choices, the ranking and the search for a fix. words/
writes the sentences, and print/ lays out the chart. None of those has any state. session.stet holds
the editor's work, address.stet keeps it in the address, and views/ draws it.

The page uses Stet's look, data table, range slider, menu, toasts, tooltips, shortcuts, icons and
undo. It leaves out two parts that might have fitted. The combobox isn't needed, since the table's
own search finds a player. An offer isn't a popover, since it has to stay open while a thumb is
dragged, without covering the strip.
