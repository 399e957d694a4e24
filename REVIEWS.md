# Reviews

Each review describes the commit that it names. The bugs of both reviews of 2027-01-08 have been mended,
and their questions answered. README.md says what holds today.

## 2027-01-08, at 77929bd

### Bug: a chart of totals can crown a man whom the records show to be beaten

- **Input:** choose Rebounds, 1956–1961, Total and No minimum, or open
  `?chart=rebounds-1956-1961-total-anyone-top_10-wide-color`.
- **What it did:** the headline says "Otis Pembrook was the top rebounder from 1956 to 1961*". He has
  4,093. Solly Brandt's card, on the same page, has 1,019, 918, 1,042, 984 and 1,260 for those years.
  That's 5,223 without his lost 1958, and there's no minimum for him to miss.
- **The right answer:** a headline that doesn't call Pembrook the top rebounder outright, since that's
  false whatever the lost figure was. Brandt is rightly unranked. README.md, as reviewed, says that
  "the records never contradict the headline of a chart of totals", and the headline already changes
  when a man below the minimum has as many as the leader.
- **The asterisk doesn't warn of it.** Its note only lists Brandt among seven men whose figures are
  lost. It reads the same on charts where the leader is far ahead of them all.
- **Also:** `?chart=blocks-1968-1972-total-anyone-top_10-wide-color` crowns Moses Okafor with 790,
  though Hank Sobczak has 976 without 1972. By the archive's figures, 44 charts of totals have an
  unranked man who certainly meets the minimum and beats the leader: 32 for Brandt, 12 for Sobczak.

### For the owner to decide

Each of these follows README.md, but could mislead a reader.

1. **Should a rate's headline mention the minimum when it decides the leader?** From the opening chart,
   press "1980s". The headline is "Game for game, Anders Holm was the top shot blocker of the 1980s",
   with 2.09 and no asterisk. Okafor had 3.67 in 374 games, and only the footnote says that 400 are
   needed.
2. **Should a total's headline say more when the man with the most may have met the minimum?** Points,
   1984, Total and 1,500 minutes crowns Augie Thibodeaux with 1,707, and an asterisk. Royal Haskins
   scored 1,889 in 75 games, but his minutes are lost. Had he been known to miss the minimum, the
   headline would begin "Among those with 1,500 minutes". There are 25 such charts.
3. **Should the footnote name a man who couldn't have met the minimum?** That same chart lists Lamar
   Sloat as unranked for lost figures. He played 11 games in 1984, too few for 1,500 minutes.

### What was tried

All of it was on the release build, in Chromium. Nothing else was wrong.

- About 1,200 random links, each with a featured man, against a separate calculation from the
  archive. It compared refusals, places, figures, marks, bars, colors, the footnote's counts and
  names, and whether any text overflows. 574 had an extra row.
- The leader of every allowed chart of totals, against what survives of each unranked man's total.
  This was worked out from the archive, and the charts quoted above were then opened.
- 500 random steps with the mouse and keys, over options, offers, the slider, the lists of years,
  featuring, Undo and Redo. The chart, the controls and the address stayed in step.
- Double clicks on offers, a long drag and then a reload, Ctrl+Z in the search box, damaged and odd
  links, and a phone's width. The slowest of 16 hard offers took 0.7 s.
- The PNG, the CSV and the text of a narrow Mono chart with an extra row, *, † and ‡.

## 2027-01-08, at c6f5744

The code is the same as in the review above, so its bug and its questions still stand.

### Bug 1: a chart of rates can also crown a man whom the records show to be beaten

The review above found this for totals, and didn't look at rates.

- **Input:** choose Rebounds, 1956–1962, Per game and 400 games, or open
  `?chart=rebounds-1956-1962-per_game-games_400-top_10-wide-color`.
- **What it did:** the headline says "Game for game, Gordon Thorne was the top rebounder from 1956 to
  1962*". He has 7.9. Solly Brandt played 426 games in those years, so he meets the minimum. His card
  has 6,334 rebounds without his lost 1958, which is over 14.8 a game even if he had none that year.
- **The right answer:** a headline that doesn't call Thorne the top rebounder outright, since that's
  false whatever the lost figure was. Brandt is rightly unranked, but the asterisk's note only says
  that some of his figures are lost. This isn't question 1 above, where the better man missed the
  minimum.
- **Also:** `?chart=blocks-1969-1974-per_game-games_400-top_10-wide-color` crowns Leon Medina with
  1.85, though Hank Sobczak has at least 2.84 in 446 games. By the archive's figures, 5 charts per game
  with a minimum of games are like this under "Complete only".
- **Under "What survives"** there are 47, where the better man played enough games, but not without
  his dropped seasons. `?chart=assists-1951-1974-per_game-games_800-top_10-wide-color-surviving` crowns
  Arlo Halloran with 4.2, though Frankie Marchetti has over 7.5 in 853 games, whatever the fire took.

### Bug 2: typing a year beyond the other end silently chooses a different year

- **Input:** from the opening chart, press "1970s". In the "From" list type 1985, press Tab, and in
  "To" type 1995.
- **What it did:** "From" became 1971, and the chart became 1971–1995, with no offer or message. The
  headline crowns Moses Okafor, where 1985–1995 would crown Anders Holm. Undo shows that 1971–1979 was
  kept as a choice of hers. "From" also becomes 1971 if she opens the list, types 1985 and presses
  Enter. From 1980–1989, typing 1995 gives 1981–1989.
- **The right answer:** the year that she typed, or else "From" stays at 1970. She never asked for
  1971. SPEC.md says that none of her choices changes without her say, and README.md says that a year
  that's typed in a list is one choice, and not one for each digit.

### Bug 3: scrolling the page with a finger can change her seasons

- **Input:** on a touch screen of 390 by 800, open the page. Put a finger on the slider's track below
  1990, away from the thumbs, and swipe straight up to scroll toward the chart. This was Chromium's
  emulated touch, and not a real phone.
- **What it did:** the page scrolled, and the seasons changed from 1968–2026 to 1990–2026 and stayed
  so. The headline went from Moses Okafor to Emeka Diallo. Swipes from other places on the track gave
  1975–2026 and 1968–2000. At that size the slider lies across the first screen, and she has to scroll
  past it to reach the chart.
- **The right answer:** the page scrolls and the seasons stay, as they do when the swipe starts on a
  thumb. The browser itself took the touch for a scroll, and canceled it. None of her choices may
  change without her say.

### What was tried

All of it was on the release build, in Chromium. Nothing else was wrong.

- On 265 random charts, against a separate calculation from the archive: every option's lock, 1,589
  offers, the 387 counts in their reasons, and the standing and sums in 830 fact checks. Each offer was
  allowed, and about a third were accepted and gave just what the button said. The slowest took 1 s.
- Sorting the fact check by each column, taking that column away, its last page and odd searches.
- Double clicks on every option, also where a closing offer moves another option under the pointer.
- Letting go of a drag off the slider, Home and End in a list, and the shortcuts with nothing focused.
- Leaving the page with an offer open and coming Back, both with and without the browser's cache.
- The SVG, the PNG and the CSV of a narrow chart that crosses the strike, dark mode, widths from 320
  to 1,920, and whether any season has an impossible percentage or too many minutes.
