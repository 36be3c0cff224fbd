# Reviews
The bugs in both reviews have since been mended. So have the second's points 1 and 2 for the owner,
and the first's points 2 to 4.

## 2027-01-09, a second look
One new bug, and three things for the owner to decide. No code has changed since the review below,
so its bug and its questions are still open.

### What was tried
- Two railways in one file with nothing between them, and up to eight copies of one railway.
- 3,000 small, tight railways built around a known timetable, with stretches of up to 59 minutes,
  pins, lines that turn back or connect with themselves, and prices. Each got a valid timetable that
  cost no more than the known one, and there was no panic or hang.
- New lines added to a valid timetable, and priced answers against those with today's trains pinned.
- Rings, and single tracks that overlap or are listed twice. No train was hidden from a track,
  except in the ways that README.md lists.
- A hub where 80 lines all connect (15 seconds), lines of 300 calls (4 seconds), and chains of 100
  protected connections, pinned at both ends.
- A byte order mark, UTF-16, Latin-1, deep nesting, odd numbers and characters, closed standard
  streams, a missing main.foreign, and one core instead of four. Each was read or refused properly.

### Bug: departures move only to make a connection worse
Run `tmp/main` on this, with no options. The S lines share no station, track or connection with IC
and IR, and nobody on them waits at all today.

    {"lines": [
      {"name": "S1", "passengers": 99, "calls": [{"at": "C", "today": 0}, {"at": "D", "run": 2}]},
      {"name": "S2", "passengers": 98, "calls": [
        {"at": "D", "today": 46},
        {"at": "C", "run": 3, "stop": 1, "stretch": 2, "aboard": 26, "today": 50},
        {"at": "B", "run": 5}]},
      {"name": "S3", "passengers": 97, "calls": [{"at": "C", "today": 39}, {"at": "D", "run": 4}]},
      {"name": "S4", "passengers": 95, "calls": [{"at": "B", "today": 56}, {"at": "C", "run": 3}]},
      {"name": "IC", "passengers": 5000, "calls": [{"at": "X", "today": 0}, {"at": "Y", "run": 10}]},
      {"name": "IR", "passengers": 4000, "calls": [{"at": "Y", "today": 30}, {"at": "Z", "run": 10}]}],
     "double_tracks": [{"stations": ["B", "C", "D"]}, {"stations": ["X", "Y", "Z"]}],
     "connections": [
      {"at": "B", "from": "S2", "to": "S4", "walk": 1, "passengers": 2},
      {"at": "D", "from": "S3", "to": "S2", "walk": 3, "passengers": 10},
      {"at": "C", "from": "S4", "to": "S1", "walk": 1, "passengers": 5},
      {"at": "Y", "from": "IC", "to": "IR", "walk": 2, "passengers": 3000}]}

**The right answer** moves only IR, to :12, for a total wait of 0. README.md warns that any saving
may move departures, but these three moves save nothing, make passengers wait, and play no part in
IR's saving. Rule 11 in NOTES.md is that no departure moves for a saving that doesn't cover the
price, and a loss doesn't cover even 0. The command leaves the S lines alone if they're in a file of
their own, and prints the right answer with `--move-cost 1` or `--sweeps 5000`.

**What it did:** it moved three of the S lines' five departures, and exited with 0. The only S
connection that changed is the worsened one, and the total wait is 2.

      C  :00  S1  to D
         :38  S3  to D  was :39
         :49  S2  to B  was :50
      D  :45  S2  to B  was :46

    Connections worsened: 1
      At  From  To  Passengers  Old wait  New wait
      B   S2    S4           2         0         1

It doesn't take one very busy connection. Twelve railways of 8 to 20 lines from test/large.py ran
today as `--sweeps 5000` had planned them, each in a file with an unrelated, poorly planned one.
Nine came out with more wait than today. In the worst, 190 of 200 departures moved, and the wait
rose from 59,721 to 61,004. None did at a price of 1 or 20. The limit on the whole file's wait
always held. Note that the ticket wants a price of 0 to print what it did before, which a cure would
change.

### For the owner to decide
The first two come under README.md's warning that the search may miss a timetable.
1. **New lines can carry moves that don't pay.** With 18 lines that run today, 2 new ones, a valid
   old timetable and a price of 20, it moved 30 departures for a wait of 43,267. With today's trains
   pinned, it moved none for 42,736. Pinning was cheaper in 5 of about 1,150 runs, all at that price
   and with 12 or 20 lines. Should moves have to beat the best placing of the new lines alone?
2. **It can find no timetable for new lines that fit with nothing moved.** With 55 lines on three
   single tracks, and all but one or three of them valid today, 4 of 10 files gave exit code 1. With
   `--move-cost 1000000`, all 10 got a timetable with no moves. It wasn't seen with up to 40 lines.
   Should the command try with today's trains held before it gives up?
3. **A ring can be refused with advice that can't be followed.** Take double track A, B, C, D, A,
   single track C, D, and a train that calls at every station. It's told to list the stations that
   it passes from A to B, and there are none. Double tracks A, B, C and D, A are accepted. Should
   the message, or README.md, say how to list a ring?

## 2027-01-09, after `--move-cost`
One bug, and five things for the owner to decide.

### What was tried
- About 15,000 small made-up railways, 500 of 20 lines and a few of up to 200, at prices from 0 to
  1,000,000. Some had lines that turn back, windows, new lines, day-long runs or a million
  passengers. A separate checker read each report. Apart from the bug, it found no fault in the
  waits, the marks, their count, the turn around the hour or the rules of a valid timetable, and
  there was no panic. With a price, 200 lines took 21 seconds.
- The edges of `--move-cost`, breaking even, and railways built from a known best answer.
- A file that's empty of lines, cut short, doubled, linked or piped, the report as input, a repeated
  key, track or connection, names that resemble the report's own words, and a full disk.

### Bug: a departure moves for a saving that doesn't cover the price
Run `tmp/main --move-cost 20` on this:

    {"lines": [
      {"name": "S1", "passengers": 100, "calls": [
        {"at": "A", "today": 0},
        {"at": "B", "run": 5, "stretch": 4, "aboard": 20, "today": 5},
        {"at": "C", "run": 5, "stretch": 4, "aboard": 20, "today": 11},
        {"at": "D", "run": 5, "stretch": 4, "aboard": 20, "today": 16},
        {"at": "E", "run": 5, "stretch": 2, "aboard": 30, "today": 23},
        {"at": "F", "run": 5}]},
      {"name": "IR", "passengers": 500, "calls": [{"at": "F", "today": 35}, {"at": "Z", "run": 9}]}],
     "double_tracks": [{"stations": ["A", "B", "C", "D", "E", "F", "Z"]}],
     "connections": [{"at": "F", "from": "S1", "to": "IR", "walk": 2, "passengers": 800}]}

**The right answer** leaves S1 at B at :05, with 2 departures moved and a total wait of 20. The
ticket's first "must hold", which is rule 11 in NOTES.md, is that no departure moves for the sake of
a saving that doesn't cover the price. Moving this one saves nothing: the same 20 people sit for a
minute at B instead of at C. The command prints that answer itself if B is pinned to :05.

**What it did:** it printed this, with the same total wait of 20, and exited with 0.

      A  :00  S1  to F
      B  :06  S1  to F  was :05, stop stretched by 1 min
      C  :11  S1  to F
      D  :16  S1  to F
      E  :21  S1  to F  was :23
      F  :28  IR  to Z  was :35

    Departures moved: 3

README.md allows the search to miss the best timetable, but this is a move that was made, and that
can be undone alone. Some moved departures could go back, with no more cost, in 31 of 4,833 railways
of two to four lines with a valid old timetable, 7 of 507 with 20 lines, and 2 of 3 runs with 200.
`--sweeps 5000` mends this input, but not all of them.

### For the owner to decide
Each of these is as README.md or NOTES.md says, and each gave exit code 0 with no warning.
1. **A misspelling can put two trains head on.** Take single track B, Ruti, O and double tracks B,
   Rüti and Rüti, O. A train by Ruti left B at :00, and one by Rüti left O at :00. The README's other
   two cases, with Muhlau and Mühlau, did the same. Should names that differ only by an accent be
   refused?
2. **A train can overtake at a halt inside a single track.** On A, H, B, one train leaves A at :00
   and stands at H from :02 to :10. Another leaves A at :01 and H at :03, and reaches B a minute
   after the first. That's accepted, though they pass each other twice. Should halts count?
3. **A move that has to be made may be far larger than it needs to be.** X leaves A at :00 and Y
   leaves B at :09, on a 10-minute single track with no connections. Y at :10 would do. It was moved
   to :19 at prices of 0 and 50, and to :41 at 1,000,000. Should the nearest minute win a tie?
4. **One new line can void the promises about the old timetable.** The C module places it with no
   regard for windows, protected connections or the order of trains. Then the wait has no limit, and
   the moves don't have to pay, even if today's trains are valid among themselves. With 3 new lines
   in 20, the old timetable was invalid in 101 of 126 railways. At prices of 5,000 and more, none of
   today's departures moved, but nothing proves that. This belongs with the open question in NOTES.md.
5. **A train may be given no time to turn.** With `up` and `down` on a 10-minute single track, `down`
   left in the minute that `up` arrived. Only NOTES.md says how to keep time for that.
