# Reviews

## 2027-01-09, after `--move-cost`
One bug, and five things for the owner to decide.

### What was tried
- About 15,000 small made-up railways, 500 of 20 lines and a few of up to 200, at prices from 0 to
  1,000,000. Some had lines that turn back, windows, new lines, day-long runs or a million
  passengers. A separate checker read each report. Apart from the bug, it found no fault in the
  waits, the marks, their count, the turn around the hour or the rules of a valid timetable, and
  there was no panic. With a price, 200 lines took 21 seconds.
- The edges of `--move-cost`, breaking even, and railways built from a known best answer.
- A file that's empty of lines, cut short, doubled, linked or piped, the report as input, a repeated
  key, track or connection, names that resemble the report's own words, and a full disk.

### Bug: a departure moves for a saving that doesn't cover the price
Run `tmp/main --move-cost 20` on this:

    {"lines": [
      {"name": "S1", "passengers": 100, "calls": [
        {"at": "A", "today": 0},
        {"at": "B", "run": 5, "stretch": 4, "aboard": 20, "today": 5},
        {"at": "C", "run": 5, "stretch": 4, "aboard": 20, "today": 11},
        {"at": "D", "run": 5, "stretch": 4, "aboard": 20, "today": 16},
        {"at": "E", "run": 5, "stretch": 2, "aboard": 30, "today": 23},
        {"at": "F", "run": 5}]},
      {"name": "IR", "passengers": 500, "calls": [{"at": "F", "today": 35}, {"at": "Z", "run": 9}]}],
     "double_tracks": [{"stations": ["A", "B", "C", "D", "E", "F", "Z"]}],
     "connections": [{"at": "F", "from": "S1", "to": "IR", "walk": 2, "passengers": 800}]}

**The right answer** leaves S1 at B at :05, with 2 departures moved and a total wait of 20. The
ticket's first "must hold", which is rule 11 in NOTES.md, is that no departure moves for the sake of
a saving that doesn't cover the price. Moving this one saves nothing: the same 20 people sit for a
minute at B instead of at C. The command prints that answer itself if B is pinned to :05.

**What it did:** it printed this, with the same total wait of 20, and exited with 0.

      A  :00  S1  to F
      B  :06  S1  to F  was :05, stop stretched by 1 min
      C  :11  S1  to F
      D  :16  S1  to F
      E  :21  S1  to F  was :23
      F  :28  IR  to Z  was :35

    Departures moved: 3

README.md allows the search to miss the best timetable, but this is a move that was made, and that
can be undone alone. Some moved departures could go back, with no more cost, in 31 of 4,833 railways
of two to four lines with a valid old timetable, 7 of 507 with 20 lines, and 2 of 3 runs with 200.
`--sweeps 5000` mends this input, but not all of them.

### For the owner to decide
Each of these is as README.md or NOTES.md says, and each gave exit code 0 with no warning.
1. **A misspelling can put two trains head on.** Take single track B, Ruti, O and double tracks B,
   Rüti and Rüti, O. A train by Ruti left B at :00, and one by Rüti left O at :00. The README's other
   two cases, with Muhlau and Mühlau, did the same. Should names that differ only by an accent be
   refused?
2. **A train can overtake at a halt inside a single track.** On A, H, B, one train leaves A at :00
   and stands at H from :02 to :10. Another leaves A at :01 and H at :03, and reaches B a minute
   after the first. That's accepted, though they pass each other twice. Should halts count?
3. **A move that has to be made may be far larger than it needs to be.** X leaves A at :00 and Y
   leaves B at :09, on a 10-minute single track with no connections. Y at :10 would do. It was moved
   to :19 at prices of 0 and 50, and to :41 at 1,000,000. Should the nearest minute win a tie?
4. **One new line can void the promises about the old timetable.** The C module places it with no
   regard for windows, protected connections or the order of trains. Then the wait has no limit, and
   the moves don't have to pay, even if today's trains are valid among themselves. With 3 new lines
   in 20, the old timetable was invalid in 101 of 126 railways. At prices of 5,000 and more, none of
   today's departures moved, but nothing proves that. This belongs with the open question in NOTES.md.
5. **A train may be given no time to turn.** With `up` and `down` on a 10-minute single track, `down`
   left in the minute that `up` arrived. Only NOTES.md says how to keep time for that.
