# Connections Every Hour

This command plans a railway timetable that repeats every hour, so that passengers wait less when
they change trains. You give it a file of tracks, lines and connections. It shifts connected groups
of lines together and stretches stops, and keeps trains apart on single track. Then it prints each
station's departure minutes, and the connections that got better or worse.

The railway used to plan with a module written in C, which places the busiest line first and never
revisits it. That is *the old C module*. It knows nothing of protected connections, departure windows
or the order of trains, and it stretches no stop. The one in legacy/ stands in for the railway's
own, and was written from the description in SPEC.md.

The command starts from *the old timetable*, and compares its answer with it. In the old timetable,
the lines that run today leave at the minutes that your file gives, and the old C module places any
other lines around them. A timetable is *valid* if it keeps all the rules on single track, protected
connections, runs, stops and windows, which are listed under [What's proved](#whats-proved).

## Running it
Building it takes Stet and a C compiler. If you move tmp/main, keep the folder tmp/main.foreign
beside it. This plans a railway of eight lines from scratch:

    stet build
    tmp/main examples/aarfeld.json

Here are some of the rows that it prints:

    Departures
      Westheim    :00  IR east  to Seestadt
      Aarfeld     :12  IR west  to Westheim
                  :20  IR east  to Seestadt
      Oberwil     :45  S1 up    to Hochtal     stop stretched by 1 min

    Connections improved: 8
      At        From     To       Passengers  Old wait  New wait
      Aarfeld   S1 down  IR west          75        12         0  protected

    Connections worsened: 2
      At        From     To     Passengers  Old wait  New wait
      Aarfeld   IR west  S1 up          40         0         8

    Wait in passenger minutes an hour
                           Old   New
      Changing trains     4122  2376
      In stretched stops     0   440
      Total               4122  2816

A connection's wait is the time on the platform after the walk. A stretched stop counts as waiting
too, for those on board. `--sweeps` sets how long to search. It's 1,000 by default, so
`--sweeps 5000` searches five times as long.

The exit code is 1 if no valid timetable was found, 2 for bad input, 3 if output was lost, and 4 if
the C module disagrees about the new timetable's conflicts or wait.

### The yearly job
Each year, you start from the timetable that runs today and add to it:
1. Give each line that runs today its minutes, as `today` on its calls.
2. Add the new line and its connections, with no `today`.
3. Give moves a price with `--move-cost`, so that today's trains only move for a saving that's worth
   it. Without a price, any saving counts, however small, and may move most of the departures.

In [examples/next-year.json](examples/next-year.json), IR and S1 run today, and both feed the new
line S2. This plans it at a price of 50 passenger minutes an hour for each departure that moves:

    tmp/main --move-cost 50 examples/next-year.json

Moving S1 saves 80, so it moves, and the report marks it with today's minute:

    Departures
      Westheim  :40  IR  to Aarfeld
      Aarfeld   :02  S2  to Seestadt
      Birkegg   :51  S1  to Aarfeld   was :55

    Departures moved: 1

Now raise the price to 80:

    tmp/main --move-cost 80 examples/next-year.json

The move would only break even, so today's trains stay, and S2 is fitted around them:

    Departures
      Westheim  :40  IR  to Aarfeld
      Aarfeld   :06  S2  to Seestadt
      Birkegg   :55  S1  to Aarfeld

    Departures moved: 0

### The network file
The file is JSON with four lists, as in [examples/aarfeld.json](examples/aarfeld.json). Times are
whole minutes, and passengers are counted per hour.

| In | Field | Meaning |
|-|-|-|
| `lines` | `name`, `calls` | One train an hour. List each direction as its own line. |
| | `passengers` | How busy it is, which sets the order in which the old C module places it. |
| a line's `calls` | `at` | The station. List the ends of each track, even where the train doesn't stop. That includes a single track that lies within a longer listed one. |
| | `run` | The time from the call before. The first call has none. |
| | `stop`, `stretch` | The shortest stop, and how much longer it may be. Both default to 0. |
| | `aboard` | Who sits through the stop. It's needed with `stretch`. |
| | `today` | The minute at which the train leaves now. A line runs today if its first call has it, and any other line is new. A later call without it has the shortest stop. |
| | `window` | When the train may leave, from the first minute forward to the second, both included. `[7, 7]` pins it to :07. It doesn't need `today`. |
| `single_tracks` | `stations` | In order, with every halt. Opposing trains pass only at the first and the last. Some train has to run over it. |
| | `margin` | How long it stays empty before a train enters the other way. It defaults to 0. |
| `double_tracks` | `stations` | Trains can pass anywhere. Every run has to be on a track of one kind. List a second route between two stations of a single track in two parts, as B, Y and Y, C. |
| `connections` | `at`, `from`, `to` | The station, and the two lines. |
| | `walk`, `passengers` | The walking time, and how many change. |
| | `protected` | If true, the onward train never leaves during the walk. |
| | `within` | The longest time from arrival to departure, which every protected one needs. 59 allows any wait. |

Trains may follow each other over a single track, but one of them enters at least a minute before
the other, and reaches the far end at least a minute before it. At each halt where both call, it
also arrives at least a minute before the other, and leaves at least a minute before it. A halt that
either of them skips isn't checked, so a train that skips one may be planned to pass another there.
The margin plays no part in this.

### Windows
Any call but a line's last may have `today`, `window` or both. In
[examples/windows.json](examples/windows.json), S1 leaves Aarfeld at :12 and Birkegg at :23 today. It
now has to leave Aarfeld between :55 and :05, and Birkegg between :16 and :25.

    tmp/main examples/windows.json

The report marks each departure that moves, and ends with the old timetable's faults:

    Departures
      Aarfeld  :05  S1  to Oberwil  was :12
      Birkegg  :16  S1  to Oberwil  was :23, stop stretched by 1 min

    The old timetable isn't valid, so its wait sets no limit:
      S1 leaves Aarfeld at :12, outside its window :55 to :05

To hold a train in place, *pin* it, with a window of one minute.

### When today's trains move
A timetable's *cost* is its total wait, plus the price of `--move-cost` for each departure marked
`was`, however far it moves. The price is a whole number from 0, the default, to 1,000,000. A new
line's departures are free. The search looks for the lowest cost, and takes about as long at any
price.

A valid old timetable is printed as it is, unless one is found that costs less. Breaking even isn't
enough. An invalid one is replaced at any price, by the cheapest valid one that's found. Each part of
the network that connections and single tracks tie together is judged alone. If it has no fault in
the old timetable, it stays as it is there unless its own cost falls.

If some lines are new, and the others run today within their windows, the new ones are first planned
with all of today's departures pinned. Today's trains then move only if that costs less, even if the
old timetable isn't valid. So pinning them all yourself never gets a cheaper timetable, or the only
one. If any of today's trains is outside its window, none of them is held first.

A departure goes back to today's minute if it can do so alone, at no more cost. So does a row of one
line's departures, and so do lines that changed together. A line that has to move starts as near to
today's minute as it can by shifting alone, with no more cost or moves. If earlier and later are as
near, it goes later.

A whole part can be turned around the hour with no change to its waits. It's turned so that its
busiest line that runs today starts as near to today's minute as the part's windows allow. If moves
have a price, it's turned so that the fewest departures move, and the busiest line only decides a
tie. So that line may be the one that moves.

If moves have a price, a count of the marked departures follows their table. The table of waits
leaves the price out.

### Limits
- On four cores, 40 lines take about 3 seconds, and 200 take from 12 to 30. A line's share of that
  grows with the square of its calls, and a single track's with the square of its trains. A file that
  adds lines to today's takes up to twice as long, if most of its lines are new.
- The search may miss the best timetable, or fail to find a valid one that exists. In trials with up
  to 30 lines sharing two single tracks it found one at least nine times in ten, but with 50 or more
  it often didn't. Pinning a third of the lines made it no less reliable, and little slower.
- On very crowded track, the wait that's found can be far from the best. The crowded railway in
  test/new_lines.py gets 66,003, and 35,476 with `--sweeps 1001`.
- A ring with a single-track section may be refused if it's listed whole. Leave that section out of
  its double tracks. For a ring A, B, C, D with single track from C to D, list the double tracks
  A, B, C and D, A.
- The two directions of a route aren't tied together, so a train gets no time to turn unless you ask
  for it. To do that, add a protected connection from one direction to the other, with no passengers,
  the time to turn as its `walk`, and a `within` of 59.
- Platforms aren't counted.

### What a misspelling can still hide
Two spellings are two stations, and the command doesn't guess otherwise. Where a double track is
listed over a single one, a train that uses the double track's spelling is taken to be on double
track. That's refused in most files, but it goes unchecked, and can meet another head on, if:
- An end is spelled in two ways, and some other train uses the single track's spelling. An example
  is single track B, Muhlau and double track A, B, Mühlau, with a line to each.
- A halt is misspelled or left off, no one double track lists it between two stations of the single
  track, and some other train runs over the single track. An example is single track B, Ruti, O and
  double tracks B, Rüti and Rüti, O, which is just how a second route is listed.

Likewise, two single tracks that spell a station differently are taken for two routes, if each has
a train.

## What's proved
`stet prove --thorough` checks these proofs, and `stet test --thorough --scripts` runs all the tests.

The proofs know only what the file lists, and take two spellings for two stations. So they don't
cover a train that a misspelling hides, as described above.

**The file.** If it's accepted:
- The lines, runs, stops, walks, margins, protected connections and their limits, windows and
  today's minutes that are used are the file's, with none added or left out.
- Every run between two stations of a single track is checked against the trains that oppose it,
  even if its line skips a halt, turns back or uses the track twice.
- No other run passes two stations of a single track, by what the file's tracks list between its
  ends.
- Some train runs over each single track.
- No double track leaves a single track for stations that aren't on it, and then comes back to it
  at a different station.

**The timetable.** The search's answer is checked on every run. That check is proved to accept
exactly the timetables in which:
- Opposing trains are never on a single track together, and keep its margin, whichever hours they
  run in. A second proof, src/head_on.stet, shows that from the file's own stations.
- Of two trains that run the same way over a single track, the same one is at least a minute ahead
  at both ends, and into and out of each halt where both call. That's so whichever hours they run
  in, and even if they're two trips of one line. src/overtaking.stet shows it from the file's own
  stations too. Their order at a halt that either skips isn't checked.
- A protected connection's onward train never leaves during the walk, and leaves within its limit.
- Every run takes its planned time, and every stop is within its limits.
- No train leaves outside its window, including across the top of the hour. src/off_window.stet shows
  that from the file's own minutes too.

**The old timetable.** Its trains leave at each `today` that's given, and have the shortest stop
elsewhere. Its new lines start at the minutes that the C module gave for this network. If it's valid:
- The new total wait is no more than the old. Nor is the wait at changes alone, unless the old
  timetable has a stretched stop.
- It stays as it is, unless the new one saves more wait than all its moves cost together, at the
  price that was asked for. That doesn't mean that each move pays, which is only tested, and only
  for the mixes of moves that are listed below.
- The command never exits with 1. It would still exit with 4 if the C module disagreed.

If every line runs today and those times are valid, they are the old timetable, so all three hold.
None of them is promised if the old timetable isn't valid. One new line can make it invalid, since
the C module places it with no regard for windows, protected connections or the order of trains.

**The report.** Apart from the help, all that goes to standard output is one report, of the checked
timetable for the input that was read. Once the options are accepted, the exit code is 0 only if all
of it was written. Its tables are made from:
- A row for each departure and no other, with the right station, minute and line. It has `was` and
  the old minute if its line runs today and it leaves at another minute, and not otherwise.
- The number of rows that have `was`, straight after the departures, if moves have a price.
- A row for each improved or worsened connection and no other, with the right station, lines,
  passengers and waits.
- The right totals for both timetables.

None of this proves that the command finishes, or that it never panics.

## What's only tested
These points have tests, and no proof:
- That a fair file is accepted, and what's said of a bad one. The JSON is read by Stet's own library.
- That a file is refused if a double track parts two neighbors on a single track with another of
  its stations, or if two stations' names read the same.
- That a `today` which the train can't make is refused, and so is either field on the wrong call.
- That the input comes from the file that the command line names, and that a bad price is refused.
- That the search finds valid timetables, and good ones.
- That a part with no old fault only changes if its own cost falls.
- That pinning today's trains never does better, when lines are added. test/new_lines.py tries that
  on crowded railways.
- That a departure, a row of them or a set of changed lines goes back to today's minutes, if that's
  valid and adds no cost. Other mixes of departures aren't tried.
- That no line could start nearer to today's minute, with no more cost or moves.
- How each part of the network is turned around the hour.
- Laying the report's rows out as text, and their order. So are the destinations, the notes on
  stretched stops and protected connections, the count of unchanged ones, and the lists of faults.
  test/large.py checks the rules from the printed text alone, for up to 200 lines, and
  test/pinned.py, test/today.py and test/priced.py do so with windows, today's minutes and prices.
  test/readme.py runs the examples on this page.
- The C module in legacy/ and its glue, src/old_module.c. Their placement is compared with a plain
  version in Stet for up to 8 lines, and with one in test/support/model.py for up to 200. They run
  in a sandbox. On every run they also score the new timetable and look for conflicts, and it's only
  printed if they agree. They know nothing of windows or the order of trains.
