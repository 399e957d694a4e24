# Reviews

## 2027-01-08, at 77929bd

### Bug: a chart of totals can crown a man whom the records show to be beaten

- **Input:** choose Rebounds, 1956–1961, Total and No minimum, or open
  `?chart=rebounds-1956-1961-total-anyone-top_10-wide-color`.
- **What it did:** the headline says "Otis Pembrook was the top rebounder from 1956 to 1961*". He has
  4,093. Solly Brandt's card, on the same page, has 1,019, 918, 1,042, 984 and 1,260 for those years.
  That's 5,223 without his lost 1958, and there's no minimum for him to miss.
- **The right answer:** a headline that doesn't call Pembrook the top rebounder outright, since that's
  false whatever the lost figure was. Brandt is rightly unranked. README.md, as reviewed, says that
  "the records never contradict the headline of a chart of totals", and the headline already changes
  when a man below the minimum has as many as the leader.
- **The asterisk doesn't warn of it.** Its note only lists Brandt among seven men whose figures are
  lost. It reads the same on charts where the leader is far ahead of them all.
- **Also:** `?chart=blocks-1968-1972-total-anyone-top_10-wide-color` crowns Moses Okafor with 790,
  though Hank Sobczak has 976 without 1972. By the archive's figures, 44 charts of totals have an
  unranked man who certainly meets the minimum and beats the leader: 32 for Brandt, 12 for Sobczak.

### For the owner to decide

Each of these follows README.md, but could mislead a reader.

1. **Should a rate's headline mention the minimum when it decides the leader?** From the opening chart,
   press "1980s". The headline is "Game for game, Anders Holm was the top shot blocker of the 1980s",
   with 2.09 and no asterisk. Okafor had 3.67 in 374 games, and only the footnote says that 400 are
   needed.
2. **Should a total's headline say more when the man with the most may have met the minimum?** Points,
   1984, Total and 1,500 minutes crowns Augie Thibodeaux with 1,707, and an asterisk. Royal Haskins
   scored 1,889 in 75 games, but his minutes are lost. Had he been known to miss the minimum, the
   headline would begin "Among those with 1,500 minutes". There are 25 such charts.
3. **Should the footnote name a man who couldn't have met the minimum?** That same chart lists Lamar
   Sloat as unranked for lost figures. He played 11 games in 1984, too few for 1,500 minutes.

### What was tried

All of it was on the release build, in Chromium. Nothing else was wrong.

- About 1,200 random links, each with a featured man, against a separate calculation from the
  archive. It compared refusals, places, figures, marks, bars, colors, the footnote's counts and
  names, and whether any text overflows. 574 had an extra row.
- The leader of every allowed chart of totals, against what survives of each unranked man's total.
  This was worked out from the archive, and the charts quoted above were then opened.
- 500 random steps with the mouse and keys, over options, offers, the slider, the lists of years,
  featuring, Undo and Redo. The chart, the controls and the address stayed in step.
- Double clicks on offers, a long drag and then a reload, Ctrl+Z in the search box, damaged and odd
  links, and a phone's width. The slowest of 16 hard offers took 0.7 s.
- The PNG, the CSV and the text of a narrow Mono chart with an extra row, *, † and ‡.
