# Fair Leaderboard Builder

A chart builder for a basketball desk. It only allows comparisons that the patchy records of the
invented Meridian Basketball League (1951–2026, 504 players) can support.

Choose a measure, a span of seasons, a rate, a qualifying minimum and which records to use. The
chart, its headline and its footnote are rewritten as you go. A locked option says which choice
blocks it. Press it to see why, and the smallest change that would free it. Export the chart as SVG,
PNG, CSV or text, or send someone the page's address. The fact check, below the chart, says where any
player stands and why, and lets you feature the man that the story is about.

It's written in Stet, whose pages are experimental. It has no server, and has only been tried in
Chromium. These commands need Node 22.15 or later, and some of the tests need Chromium.

    stet run --watch    # serves the page
    stet prove          # proves the claims
    stet test           # runs the tests
    stet release        # writes the site to site/dist

## The records

| Statistic | Kept from | Missing for everyone | Missing for one club |
|-|-|-|-|
| Games, points, field goals, free throws | 1951 | | |
| Assists | 1951 | 1961–1963, a fire | |
| Rebounds | 1956 | | Pilots, 1958 |
| Blocks | 1968 | | Foundrymen, 1972 |
| Steals | 1970 | 1982–1983, a strike | |
| Minutes | 1974 | | Comets, 1984 |
| Turnovers | 1979 | | |
| Three-pointers | 1987 | | |

## "Complete only" and "What survives"

The page opens with "Complete only", where one lost figure for the measure, or for what it's divided
by, leaves a man unranked. Whoever it ranks by a rate has the same figure under "What survives".

**Who is ranked under "What survives"**
- A man's season in the span is *dropped* if it lacks the measure, or what it's divided by. It adds
  nothing to his total, to what that's divided by, or toward his minimum.
- He has to reach the minimum with the surviving figures of his other seasons. If he doesn't, he's
  named as unranked, unless he's known to miss it even with his dropped seasons.

**What's blocked**
- "Total" and "What survives" always block each other, since a total would count a dropped season as
  zero.
- At both ends of any span, the league must have kept all that the chart needs.
- A span *crosses* the fire or the strike when it has seasons on both sides. "What survives" allows
  that. Under "Complete only" it's a clash of the measure, the seasons and the records, and an option
  names the other two.

**What the reader is told**
- A row with a dropped season has ‡, after any dagger. The footnote's last paragraph gives the dropped
  seasons of just the men on show, in row order. The dagger covers only gaps outside the span.
- If the span crosses a gap, or anyone who's ranked has a dropped season, the first paragraph says that
  such seasons don't count, and then explains any gap that's crossed. Otherwise the chart is word for
  word as under "Complete only".
- A chart that crosses a gap says "on record" in place of "of all time".
- The fact check's table has ‡ after each ranked figure that leaves out a season. A note under it
  explains the mark whenever any ranked man has it, whatever page or search is showing.
- The fact check gives the sums that were counted, and names his dropped seasons. If they leave him
  short, it says what he has and what he needs. A man who misses the minimum even with them gets just
  the words that "Complete only" gives him.
- A link ends in `-surviving`, and one that doesn't means "Complete only". Every export has the marks
  and the whole footnote.

## Featuring a man

"Feature him", on the fact check's card, features one man in place of any other. Looking him up
doesn't. A line above the chart names him and has "Clear", and isn't in any export.

- If he's ranked, his bar alone has the strong color, even if he shares the lead.
- If the list has no room for him, he gets an extra row after a small gap, with his true place and on
  the same scale. Straight after its count, the footnote says "Also shown: Jerome Ingalls, No. 16", or
  "tied for No. 57". The headline and the rows above him stay as they are. Every export has the row.
- That row is on show like any other, so it has his † and ‡, and their notes cover him.
- The sentence on a cut tie has to stay true. If he's one of the men who were cut, it no longer counts
  him. If he's below them, it says "tied for No. 10" in place of "tied with the last one shown".
- He stays featured as her choices change, and has no part in a lock or an offer. While he isn't
  ranked, the chart is as if nobody were featured, and the line gives his fact check's reason.
- Featuring and clearing are each a step of Undo, and leave an open offer as it is. Featuring the same
  man again does nothing.
- A link ends in `&player=Jerome_Ingalls`. It's refused whole if nobody in the league has that name, or
  if it has a player and no chart.

## Typing a year

"From" and "To" each list every year, and those past the other end are gray. Choosing one end never
moves the other.

- A typed year is taken at its fourth digit. It ends after a second's pause, at a key such as Enter, or
  when she leaves the list.
- A year that's past the other end, is outside 1951–2026 or doesn't have just four digits changes
  nothing, including Undo, Redo and any open offer. A message says why.
- The arrows, Home, End, Page Up and Page Down stop at the other end of a closed list.
- **A limit:** while a list is open, Chromium hides her keys from the page, which only learns which
  year was highlighted when the list closed, even by Escape. Any whole year from 1951 to 2026 is taken
  or refused as above. But an unfinished year, or one outside those, leaves the highlight on a year that
  begins the same way, and that one is chosen. From 1990–2020, 2030 and Enter in the open "To" list give
  2021. Undo takes it back.

## The rules, and how each is checked

The proofs hold for any list of players, as long as no two share a name and the code doesn't stop with
an error. They take the tables of gaps, measures and minimums as given.

They cover the facts behind a chart, such as who is ranked, in what place and with what figure. For
every rule below, these things are only tested:
- that the chart on show is made from her present choices and her featured man
- that those facts are printed and drawn rightly, on the page and in each export, including the
  places, the marks and the numbers in a sentence
- that no two players in this league share a name

**A figure that nobody recorded never counts as zero.**
- Proved: a span never begins or ends in a season in which the league lacked a statistic that the
  choices need. Under "Complete only" it has no such season at all. A total is always "Complete only".
- Proved: if a man's season in the span lacks the measure, or what it's divided by, then either that
  season is dropped or he isn't ranked. His card has no figure for that season.
- Only tested: which statistics each measure, rate and minimum need, and that the archive has just
  the gaps above.

**A lost figure never counts against a man, and nobody without a dropped season is ranked unless he
would qualify, with the same figure, whatever the lost ones were.**
- Proved: a man who played in the span, and has no dropped season, is ranked just when three things
  hold. His surviving figures there reach the minimum. The measure and what it's divided by are
  complete. He has something to divide by.
- Proved: if some of the figures that the minimum counts are lost, and the rest fall short, he's named
  as unranked. He's never taken to have missed it.
- Proved: whatever values were found for his lost figures, a man who's ranked with no dropped season
  would keep his figure, and anyone who missed the minimum would still miss it.
- Only tested: the words of his fact check, which gives the surviving sum as "at least", and the
  seasons that are lost.

**A dropped season adds nothing, and never makes a man miss the minimum.**
- Proved: he's ranked just when "Complete only" would rank him if he had sat out his dropped seasons,
  and with the same figure.
- Proved: all that "What survives" can change about a man is to rank one who was unranked, and who has
  a dropped season. So nobody's figure changes, and the same men are below the minimum. A man who
  would need his dropped seasons to reach it stays unranked.
- Proved: a man who's below the minimum has the same words under either choice of records, in his fact
  check and in the line above the chart.
- Only tested: what the words of his fact check are, and that the choice of records adds no words to a
  "Complete only" chart.

**Every figure on show that leaves out a season is marked, and the footnote says which.**
- Proved: a row's list of dropped seasons has just those of its man, and if it has any, his name ends
  in ‡. The last paragraph is made from just the rows on show that have any, in their order.
- Proved: among the rows that are made for the fact check's table, every ranked man who has a dropped
  season has a figure that ends in ‡.
- Only tested: that no other name or figure has ‡, and the note under the table.

**Career rates come from summed totals.**
- Proved: a player's figure is his sum over the span, less any dropped seasons, divided for a rate by
  another such sum. The ranking has everyone who qualifies, once each, in order of the exact fractions,
  and only exact ties share a place. Rounding goes to the nearest, with a half going up.
- Only tested: multiplying by 36 or 100, printing the digits, and the lengths of the bars.

**Featuring a man changes nobody's place or figure, and his row agrees with his fact check.**
- Proved: the ranking, the top 5, 10 or 15, and the unranked are the same whoever is featured. If he's
  ranked below that list, his row comes after it, and no other row is added.
- Proved: he has a row just when he qualifies, and it has his own place and figure. If he doesn't
  qualify, the chart's facts are the same as with nobody featured.
- Only tested: the colors, the gap, the line above the chart, and that the fact check prints the same
  place and figure. Also that with nobody featured, the charts and links are as they were before.

**Only what the records can't support is blocked.**
- Proved: choices are allowed just when none of them clash and at least five players qualify.
  rules/clashes.stet lists the clashes.

**A blocked option names what blocks it, and offers the smallest change.**
- Proved: a blocked option always names another choice. If it clashes, it names just the choices that
  it clashes with, and no allowed chart has that clash.
- Proved: if too few would qualify, it names the minimum and the seasons, though never its own
  control. It otherwise leaves out the seasons only if no span would do.
- Proved: if changing one other choice would free the option, that choice is named.
- Proved: the offer includes the option and is allowed, no change that would work is smaller in the
  order given below, and there's an offer whenever one exists.
- Only tested: when too few qualify, the other times that the measure is named, and that an offer of
  several changes includes a choice that was named (from six spans). Also the wording and its counts,
  and that in this league an offer always exists.

**An offer's card names every choice that the offer would change, and says why.**
- After the choices on the option's own label, the card goes on to each other choice that the offer
  changes. It gives her present value, and the reason that the offered chart would be blocked if that
  one choice stayed as she has it.
- Proved: those further choices are just the ones that the offer changes and the label doesn't name.
  If she kept any one of them as it is, that choice would block the offered chart.
- Only tested: that the card draws that list, and its words, on 30 random offers of several changes
  (model/offers.tests).

**None of her choices changes without her say.**
- Proved: picking a free option changes just that choice. Picking a blocked one, declining an offer
  or changing the style changes none. Accepting applies exactly the offer, which is never out of date.
- Proved: a whole drag comes to the same as picking the span where it ends. If that changes nothing,
  it leaves Undo and Redo alone. A drag that's canceled leaves her choices, any open offer, Undo and
  Redo as they were before it.
- Proved: Undo takes back the free option that she just pressed, or the offer that she just accepted,
  and Redo makes that change again. Choices from a link or from Undo are taken whole or not at all.
- Proved: featuring or clearing a man changes no choice, style or open offer, and Undo takes it back in
  one step. No pick, drag, offer or style changes who's featured, and he's always in the league.
- Proved or checked by the compiler, for every handler and task: only the options, an offer, the
  slider, the lists of years, the style buttons, Undo, Redo and opening a link can take those steps
  (app.stet), and nothing can start her work afresh. An option can only ask for its own pick, and a
  link only for what was read from it. Apart from Undo, Redo and a link, only "Feature him" and
  "Clear" change who's featured.
- Only tested: which click or key takes each step, and which years are picked by the slider, the lists
  and an offer's "Use … instead". So it's only tested that her seasons become just the years that she
  asked for, and an open list has the limit that's given under "Typing a year". Also telling when a
  drag has ended or been canceled, the rest of Undo, and reading and writing a link.

**The footnote describes exactly the chart on show.**
- The bars, the headline and the footnote are all made from one set of facts, which the code calls a
  Board.
- Proved: the footnote has one sentence for the chart's minimum and span, and one for its counts. It
  has one each for an extra row, a cut tie, the method, seasons with no record, the unranked players,
  † and ‡, just when each applies, and has nothing else.
- Proved: the unranked are just those whose figure can't be worked out, or who may or may not have met
  the minimum, less those who are known to miss it. None of them is also ranked.
- Proved: when the list cuts off a tie, the footnote counts just the men in that tie who have no row.
- Proved: a man is due a dagger just if he played in a season outside the span when the league lacked
  the measure, or what it's divided by.
- Only tested: each sentence's words, and noticing that a "What survives" span crosses the fire or the
  strike.

**No headline crowns a man outright when what survives of an unranked man's record is as good.**
- Each man whom the asterisk names is given the chart's figure for those of his seasons in the span
  that have the measure and what it's divided by, with no heed to the minimum. If one equals or beats
  the leader's before rounding, the headline says "among those who can be ranked", or "Among those
  with 400 games who can be ranked". A man with nothing to divide by has no figure.
- Proved: the headline then has the words "who can be ranked", for totals and rates and under either
  choice of records.
- Only tested: the rest of its words, and that no other headline has those. Also that if another man is
  known to have as big a total as the leader, the headline crowns them both or sets him aside.

**The dagger's note gives exactly the gaps outside the span that the men on show played in.**
- Proved: the note is made from just those gaps, in the measure or in what it's divided by, that have
  a season outside the span in which a man in the rows on show played.
- Only tested: the sentence for each gap, and their order.

**An exported SVG or PNG has everything that the chart on show has.**
- Only tested: the SVG has each line, bar and rule. The PNG's pixels are read back for four charts.
  Each bar and rule has to be filled, and each line has to have its ink at both ends. No test reads
  the letters in between, though charts that differ only in their footnotes must have different PNGs.

The CSV, the text, the strip of seasons and the rest of the fact check are only tested.

These things are checked at run time, and panic if they're false: that the opening chart and each step
of Undo are allowed, that a card's man is in the league, that the ends of a span never cross, and any
index or sum that the compiler couldn't show to be safe.

### The model

site/src/model has a plain version of the rules and of every word on a chart, which shares none of
the code that it checks.

- charts.tests compares it with every mix of measure, rate, minimum and records over 92 spans, and
  with small generated leagues that are full of ties, zeros and lost figures. It features each man in
  those leagues, and each man in the archive on two charts.
- sessions.tests takes 280 random steps on the page, with any span, each length, offers, featured men,
  Undo, Redo and reloads. After each it checks the chart's words and colors, every option's lock and
  the figures in the fact check's table, and after every fifth the text, the CSV and the SVG's words
  and colors.
- reader.tests makes 120 random choices, and rebuilds each chart from its printed words.

## What was decided where the brief is silent

- A change is smaller if it touches fewer choices, then if it keeps the measure, then if it takes
  fewer steps, and then if it leaves the records alone. A step is one season, one place along the
  measures or the rates, one level of minimum, a change in the minimum's unit, or a switch of records.
- If a lost figure leaves a player unranked, the footnote names him, unless he's known to miss the
  minimum, and the headline gets an asterisk. That's only known if none of the figures that the
  minimum counts is missing. A count of those who qualify leaves him out, and says so. The page
  assumes nothing about the length of a game, so it names even Lamar Sloat for 1,500 minutes in 1984,
  when he played 11 games.
- If a man who missed the minimum is known to have as big a total as the leader, the headline begins
  with the minimum, as in "Among those with 400 games". A rate's headline never does.
- A rate needs a minimum, a percentage needs a minimum of attempts, and a chart needs five players
  who qualify. A minimum counts only what's inside the span.
- When too few would qualify, the seasons and the minimum block each other. If even whole careers
  have too few attempts, the measure is named in place of the seasons. If a percentage has too few
  even at 100 attempts, the measure is named beside them. So is the measure, the rate or the records,
  if another would give five players.
- An option names every clash that it has. On the opening chart, "Steals" says "by seasons, records",
  since the span both begins too early and crosses the strike.
- The years under a name run from his first season in the span to his last, even if one of those is
  dropped. Dropped seasons in a row are written as one run, as in 1982–1984, whatever each one lacks.
- The per-minute rate is printed per 36 minutes, as basketball usually has it.
- Only exact ties share a place.
- A drag is one choice: the span where she lets go, with her last finger if she uses two. So is an
  arrow key that's held down, on a thumb or in a list of years, and a year that's typed in a list. The
  chart follows her over free spans. Over a blocked one it goes back to where she began.
- A touch on the slider that scrolls the page, or is cut off before she lets go, is canceled. The chart
  may follow it for a moment, and then goes back. This has only been tried with Chromium's emulated
  touch, and not on a real phone.
- A link to a chart that isn't allowed is refused with the reason, and is never mended.

## The code

It's all in site/src. records/ has the seasons, the gaps and a player's totals, and league/ invents
the players from a fixed seed. rules/ has the choices, the ranking and the search for a fix. words/
writes the sentences, and print/ lays out the chart. work.stet has the editor's work and the steps
that change it. None of those has any state. session.stet holds that work, address.stet keeps it in
the address, and views/ draws it.

The page uses Stet's look, data table, range slider, menu, toasts, tooltips, shortcuts, icons and
undo. It leaves out two parts that might have fitted. The combobox isn't needed, since the table's
own search finds a player. An offer isn't a popover, since it has to stay open while a thumb is
dragged, without covering the strip.
