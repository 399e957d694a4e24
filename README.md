# Fair Leaderboard Builder

This page helps a basketball desk's graphics editor make a ranked chart for the newspaper. It only
allows comparisons that the patchy records of the invented Meridian Basketball League can support.

She chooses a measure, a span of seasons, a rate, a qualifying minimum and which records to use. The
chart, its headline and its footnote are rewritten as she goes. She can export the chart as SVG, PNG,
CSV or text, or send someone the page's address. The fact check, below the chart, says where any
player stands and why.

## Starting it

The page is written in Stet, whose pages are experimental. It has no server, and has only been tried
in Chromium. These commands need Node 22.15 or later, and some of the tests need Chromium.

    stet run --watch    # serves the page at http://127.0.0.1:8080
    stet prove          # proves the claims
    stet test           # runs the tests
    stet release        # writes the site to site/dist

## Making a chart

1. Open the page. It shows blocks per game for 1968–2026, with a minimum of 400 games, and Moses
   Okafor leads with 3.92.
2. Under "Rate", press "Per 36 minutes", which has a lock and the words "by seasons". The chart stays
   as it is, and an offer opens:

   > **“Per 36 minutes” is blocked by your seasons (1968–2026).**
   > The league didn’t count minutes until 1974.

3. Press "Change seasons to 1974–2026" to accept the offer. Anders Holm now leads.
4. Press "Top 5", then "Export", and then "Copy as text". This is what's copied:

```text
Minute for minute, Anders Holm is the top shot blocker on record*
Blocks per 36 minutes, 1974–2026

1. Anders Holm, 4.17
2. Moses Okafor†, 3.82
3. Emeka Diallo, 3.21
4. Tomas Zukauskas, 3.08
5. Nate Holloway, 2.36

Minimum 400 games in 1974–2026. Top 5 of 212 who qualify and can be ranked. Total blocks divided by total minutes, times 36, ranked before rounding.
*Not ranked, because some of their figures are lost: Royal Haskins, Lamar Sloat, Keith Corliss, Abe Gentry, Joel Loftus.
†Also played in seasons that can’t be counted. The league didn’t count minutes until 1974.
```

## The records

The league has 504 players, and its seasons run from 1951 to 2026.

| Statistic | Kept from | Missing for everyone | Missing for one club |
|-|-|-|-|
| Games, points, field goals, free throws | 1951 | | |
| Assists | 1951 | 1961–1963, a fire | |
| Rebounds | 1956 | | Pilots, 1958 |
| Blocks | 1968 | | Foundrymen, 1972 |
| Steals | 1970 | 1982–1983, a strike | |
| Minutes | 1974 | | Comets, 1984 |
| Turnovers | 1979 | | |
| Three-pointers | 1987 | | |

A man's season is *incomplete* if it lacks the measure, or what that's divided by. The page opens with
"Complete only", where one such season in the span leaves him *unranked*. Under "What survives" that
season is *dropped*, and he can be ranked on his others. A span *crosses* the fire or the strike when
it has seasons on both sides.

## The rules: what is proved, and what is only tested

The proofs hold for any list of players, as long as no two share a name and the code doesn't stop with
an error. They take the tables of gaps, measures and minimums as given, and cover the facts behind a
chart, such as who is ranked, in what place and with what figure.

For every rule below, it's only tested that the chart on show is made from her present choices and her
featured man. It's also only tested that the facts are printed and drawn rightly, on the page and in
each export, including the places, the marks, the bars and the words and numbers of each sentence.
Tests alone show that the archive has just the gaps above and no namesakes, and cover the strip of
seasons and which statistics each measure, rate and minimum need.

### Who is ranked, and with what figure

These rules are proved:
- A figure that nobody recorded never counts as zero. If a man has an incomplete season in the span,
  either it's dropped or he isn't ranked, and his card has no figure for that season.
- A man's figure is his sum over the span, less any dropped seasons. For a rate, that's divided by
  another such sum. Rounding goes to the nearest, with a half going up.
- The ranking has everyone who qualifies, once each, in order of the exact fractions. Only exact ties
  share a place.
- A man who played in the span, and has no dropped season, is ranked just when his surviving figures
  inside the span reach the minimum, none of his seasons there is incomplete, and he has something to
  divide by.
- A dropped season adds nothing to his total, to what that's divided by, or toward his minimum. He's
  ranked just when "Complete only" would rank him if he had sat it out, and with the same figure.
- A lost figure never counts against a man. He's unranked just when his figure can't be worked out, or
  he may or may not have met the minimum, unless he's known to miss it even with his dropped seasons.
  That's only known if none of the figures that the minimum counts is lost.
- Whatever values were found for the lost figures, a man who's ranked with no dropped season would
  keep his figure, and anyone who missed the minimum would still miss it.
- All that "What survives" can change is to rank a man who was unranked, and who has a dropped season.
  So nobody's figure changes, and the same men are below the minimum.

Multiplying a rate by 36 minutes, as basketball usually has it, or a percentage by 100 is only tested.

The page assumes nothing about the length of a game. So even Lamar Sloat, who played 11 games in 1984,
is named as unranked for a minimum of 1,500 minutes in that season.

### Locks and offers

It's proved that choices are allowed just when at least five players qualify, and they have none of
these clashes, which rules/clashes.stet lists:
- The span begins or ends in a season when the league lacked a statistic that the chart needs.
- The span crosses a gap in the measure under "Complete only". That's a clash of the measure, the
  seasons and the records, so an option names the other two.
- "Total" is chosen with "What survives", which would count a dropped season as zero.
- A rate has no minimum, or a percentage has no minimum of attempts.
- The rate or the minimum needs attempts, and the measure isn't a kind of shot.

These rules are proved too:
- A blocked option always names another choice, and never its own control. If it clashes, it names
  just the choices that it clashes with, and no allowed chart has that clash. So on the opening chart
  "Steals" says "by seasons, records", since the span begins too early and crosses the strike.
- If too few would qualify, it names the minimum and the seasons. It only leaves out the seasons if no
  span would do.
- If changing one other choice would free the option, that choice is named.
- There's an offer whenever one exists. It includes the option and is allowed, and no change that
  would work is smaller. A change is smaller if it touches fewer choices, then if it keeps the measure,
  then if it takes fewer steps, and then if it leaves the records alone. A step is one season, one place
  along the measures or the rates, one level of minimum, a change in the minimum's unit, or a switch of
  records.
- An offer's further choices are just those that it changes and the option doesn't name. If she kept
  any one of them as it is, that choice would block the offered chart.

These rules are only tested:
- If even whole careers have too few attempts, the measure is named in place of the seasons. If a
  percentage has too few players even at 100 attempts, the measure is named beside them.
- When too few would qualify, an offer of several changes includes a choice that was named. That's
  tried from six spans.
- The offer's card goes on to each further choice, and gives her present value and why it would block
  the offered chart.
- In this league, every blocked option has an offer.

### The headline

It's proved that no headline crowns a man outright when what survives of an unranked man's record is
as good. Each unranked man is given the chart's figure for his seasons in the span that aren't
incomplete, with no heed to the minimum, and has none if he has nothing to divide by. If one equals or
beats the leader's before rounding, the headline has the words "who can be ranked". That holds for
totals and rates, under either choice of records.

These rules are only tested:
- Those words come as "among those who can be ranked", or "Among those with 400 games who can be
  ranked", and no other headline has them.
- If a man who missed the minimum is known to have as big a total as the leader, the headline begins
  with the minimum, as in "Among those with 400 games". A rate's headline never does. So whoever is
  known to have as big a total is either crowned too or set aside.
- A chart that crosses a gap says "on record" in place of "of all time".

### The footnote and the marks

The footnote describes exactly the chart on show. It's made from the same facts as the bars and the
headline, which the code calls a Board. These rules are proved:
- The footnote has one sentence for the minimum and the span, and one for its counts. It has one each
  for an extra row, a cut tie, the method, seasons with no record, \*, † and ‡, just when each applies,
  and has nothing else.
- When the list cuts off a tie, the footnote counts just the men in that tie who have no row.
- The sentence on seasons with no record applies if the span crosses a gap, or if anyone who's ranked
  has a dropped season.
- The note for \* names just the unranked men, and none of them is also ranked.
- A man is due a † just if he played in a season outside the span when the league lacked the measure,
  or what it's divided by. Its note is made from just the gaps that earn the men on show their †.
- A ranked man with a dropped season has ‡ at the end of his name on the chart, and of his figure in
  the fact check's table. The footnote's last paragraph is made from the dropped seasons of just the
  men on show, in row order.

These rules are only tested:
- If anyone is unranked, the headline has \*. A count of those who qualify leaves him out, and says so.
- The sentence on seasons with no record says that they don't count, and then explains any gap that's
  crossed. Noticing that the span crosses one is only tested as well. A "What survives" chart without
  that sentence is word for word as under "Complete only".
- No other name or figure has ‡. A note under the table explains it whenever any ranked man has it,
  whatever page or search is showing.
- Dropped seasons in a row are written as one run, as in 1982–1984, whatever each one lacks.
- The years under a name run from his first season in the span to his last, even if one is dropped.

### The fact check

It's proved that a man who's below the minimum has the same words under either choice of records, on
his card and in the line that names a featured man.

The rest is only tested. His card gives the sums that were counted, and names his dropped seasons. If
they leave him short, it says what he has and what he needs. If some of the figures that the minimum
counts are lost, it names those seasons, and gives the surviving sum as "at least".

### Featuring a man

"Feature him", on the fact check's card, features one man in place of any other. Looking him up
doesn't. These rules are proved:
- The ranking, the top 5, 10 or 15, and the unranked are the same whoever is featured.
- He has a row just when he qualifies, and it has his own place and figure. If the list has no room for
  him, that row comes after it, and no other is added. If he doesn't qualify, the chart's facts are as
  if nobody were featured.
- He's always in the league, and stays featured through any pick, drag, offer or style.
- Featuring or clearing him changes no choice, style or open offer, and is one step of Undo.

These rules are only tested:
- A line above the chart names him and has "Clear". While he isn't ranked, it gives his fact check's
  reason.
- If he's ranked, his bar alone has the strong color, even if he shares the lead. His place and figure
  are the ones that the fact check prints.
- An extra row comes after a small gap and is on the same scale. It leaves the headline and the rows
  above it as they are. It's on show like any other, so it has his marks, and their notes cover him.
- Straight after its count, the footnote says "Also shown: Jerome Ingalls, No. 16", or "tied for No.
  57". If he's below a cut tie, its sentence says "tied for No. 10" in place of "tied with the last one
  shown".
- He has no part in a lock or an offer, and featuring him again does nothing.

### None of her choices changes without her say

A *drag* is one move of the seasons, from when she takes hold until she lets go. The chart follows it
over free spans, and over a blocked one goes back to where she began. These rules are proved:
- Picking a free option changes just that choice. Picking a blocked one, declining an offer or changing
  the style changes none. Accepting applies exactly the offer, which is never out of date.
- A whole drag comes to the same as picking the span where it ends. If that changes nothing, it leaves
  Undo and Redo alone. One that's canceled leaves her choices, any open offer, Undo and Redo as they
  were before it.
- Undo takes back the free option that she just pressed, or the offer that she just accepted, and Redo
  makes that change again. Choices from a link or from Undo are taken whole or not at all.

For every handler and task, it's proved or checked by the compiler that only the options, an offer, the
slider, the lists of years, the style buttons, Undo, Redo and opening a link can take those steps, and
that nothing can start her work afresh. An option can only ask for its own pick, and a link only for
what was read from it. Apart from Undo, Redo and a link, only "Feature him" and "Clear" change who's
featured.

Tests alone cover the rest of Undo, which click or key takes each step, and these rules:
- The slider, the lists and an offer's "Use … instead" pick just the years that she asked for.
- A thumb's drag ends when she lets go, with her last finger if she uses two. An arrow key that's held
  down, on a thumb or in a list, is one drag, and so is a year that's typed in a list.
- A touch on the slider that scrolls the page, or is cut off before she lets go, is canceled, though
  the chart may follow it for a moment.
- "From" and "To" each list every year, and those past the other end are gray. Choosing one end never
  moves the other. The arrows, Home, End, Page Up and Page Down stop at the other end of a closed list.
- A typed year is taken at its fourth digit. It ends after a second's pause, at a key such as Enter, or
  when she leaves the list.
- A year that's past the other end, is outside 1951–2026 or doesn't have just four digits changes
  nothing, including Undo, Redo and any open offer. A message says why.

There are two known limits:
- Touch has only been tried with Chromium's emulation, and not on a real phone.
- While a list is open, Chromium hides her keys from the page, which only learns which year was
  highlighted when the list closed, even by Escape. Any whole year from 1951 to 2026 is taken or refused
  as above. But an unfinished year, or one outside those, leaves the highlight on a year that begins the
  same way, and that one is chosen. From 1990–2020, 2030 and Enter in the open "To" list give 2021. Undo
  takes it back.

### Links and exports

These rules are only tested:
- A link's chart ends in `-surviving` for "What survives", and otherwise means "Complete only". A
  featured man comes after it, as in `&player=Jerome_Ingalls`.
- A link is refused whole, with the reason, if its chart isn't allowed, if nobody in the league has its
  player's name, or if it has a player and no chart. It's never mended.
- Every export has each row on show, the marks and the whole footnote. None has the line that names a
  featured man.
- The SVG and the PNG have each line, bar and rule of the chart. The PNG's pixels are read back for five
  charts, where each bar and rule has to be filled, and each line has to have its ink at both ends. No
  test reads the letters in between, though charts that differ only in their footnotes must have
  different PNGs.

### What is checked as the page runs

The page panics if the opening chart or a step of Undo isn't allowed, if a card's man isn't in the
league, or if the ends of a span cross. It also checks any index or sum that the compiler couldn't show
to be safe.

## The code and its tests

It's all in site/src. records/ has the seasons, the gaps and a player's totals, and league/ invents the
players from a fixed seed. rules/ has the choices, the ranking and the search for a fix. words/ writes
the sentences and the marks, and print/ lays out the chart. work.stet has the editor's work and the
steps that change it, and work_claims.stet has the claims about several steps in a row. None of those
has any state. session.stet holds that work, address.stet keeps it in the address, and views/ draws it.
app.stet puts the page together, and claims which controls may take each step.

A module's tests are beside it, as views/strip.tests is beside views/strip.stet. A behavior that spans
several modules has its own file in views/, such as dragging.tests, undo.tests or footnotes.tests.
app.tests tries the page as a whole, and follows the example above. helpers/ has what the tests share.

model/ has a plain version of the rules and of every word on a chart. Like the spec functions and
rules/clashes.stet, it has to stay separate from the code that it checks. It has four sets of tests:
- charts.tests compares it with every mix of measure, rate, minimum and records over 92 spans, and with
  small generated leagues that are full of ties, zeros and lost figures. It features each man in those
  leagues, and each man in the archive on two charts.
- sessions.tests takes 280 random steps on the page, with any span, each length, offers, featured men,
  Undo, Redo and reloads. After each it checks the chart's words and colors, every option's lock and the
  figures in the fact check's table. After every fifth it checks the text, the CSV and the SVG's words
  and colors.
- offers.tests reads the cards of 30 random offers of several changes.
- reader.tests makes 120 random choices, and rebuilds each chart from its printed words.

The page uses Stet's look, data table, range slider, menu, toasts, tooltips, shortcuts, icons and undo.
It leaves out two parts that might have fitted. The combobox isn't needed, since the table's own search
finds a player. An offer isn't a popover, since it has to stay open while a thumb is dragged, without
covering the strip.
