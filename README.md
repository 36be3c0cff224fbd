# Connections Every Hour

Plans a railway timetable that repeats every hour, so that passengers wait less when they change.
The old C module places the busiest line first and never revisits it. This command starts from that
timetable, shifts connected groups of lines together and stretches stops. It prints each station's
departure minutes, and the connections that got better or worse.

    stet build                       # needs a C compiler; keep tmp/main.foreign beside tmp/main
    tmp/main examples/aarfeld.json

Part of what that prints:

    Departures
      Westheim    :00  IR east  to Seestadt
      Aarfeld     :12  IR west  to Westheim
                  :20  IR east  to Seestadt
      Oberwil     :45  S1 up    to Hochtal     stop stretched by 1 min

    Connections improved: 8
      At        From     To       Passengers  Old wait  New wait
      Aarfeld   S1 down  IR west          75        12         0  protected

    Connections worsened: 2
      At        From     To     Passengers  Old wait  New wait
      Aarfeld   IR west  S1 up          40         0         8

    Wait in passenger minutes an hour
                           Old   New
      Changing trains     4122  2376
      In stretched stops     0   440
      Total               4122  2816

A connection's wait is the time on the platform after the walk. On four cores, 40 lines take about
3 seconds, and 200 from 12 to 30. A line's share of that grows with the square of its calls, and a
single track's with the square of its trains. `--sweeps 5000` searches five times as long. The
search may miss the best timetable, or fail to find a valid one that exists. In trials with up to
30 lines sharing two single tracks it always found one, but with 50 or more it often didn't.

The exit code is 1 if no valid timetable was found, 2 for bad input, 3 if output was lost, and 4 if
the C module disagrees about the new timetable's conflicts or wait.

## The network file
It's JSON with four lists, as in [examples/aarfeld.json](examples/aarfeld.json). Times are whole
minutes, and passengers are counted per hour.

| In | Field | Meaning |
|-|-|-|
| `lines` | `name`, `calls` | One train an hour. List each direction as its own line. |
| | `passengers` | How busy it is, which sets the old module's order. |
| a line's `calls` | `at` | The station. List the ends of each track, even where the train doesn't stop. That includes a single track that lies within a longer listed one. |
| | `run` | The time from the call before. The first call has none. |
| | `stop`, `stretch` | The shortest stop, and how much longer it may be. Both default to 0. |
| | `aboard` | Who sits through the stop. It's needed with `stretch`. |
| `single_tracks` | `stations` | In order, with every halt. Opposing trains pass only at the first and the last. Some train has to run over it. |
| | `margin` | How long it stays empty before a train enters the other way. It defaults to 0. |
| `double_tracks` | `stations` | Trains can pass anywhere. Every run has to be on a track of one kind. List a second route between two stations of a single track in two parts, as B, Y and Y, C. |
| `connections` | `at`, `from`, `to` | The station, and the two lines. |
| | `walk`, `passengers` | The walking time, and how many change. |
| | `protected` | If true, the onward train never leaves during the walk. |
| | `within` | The longest time from arrival to departure, which every protected one needs. 59 allows any wait. |

Trains may follow each other over a single track, but one of them enters at least a minute before
the other, and reaches the far end at least a minute before it. Only the track's two ends count, so
their order at the halts in between isn't checked. The margin plays no part in this.

### What a misspelling can still hide
Two spellings are two stations, and the command doesn't guess otherwise. Where a double track is
listed over a single one, a train that uses the double track's spelling is taken to be on double
track. That's refused in most files, but it goes unchecked, and can meet another head on, if:
- An end is spelled in two ways, and some other train uses the single track's spelling. An example
  is single track B, Muhlau and double track A, B, Mühlau, with a line to each.
- A halt is misspelled or left off, no one double track lists it between two stations of the single
  track, and some other train runs over the single track. An example is single track B, Ruti, O and
  double tracks B, Rüti and Rüti, O, which is just how a second route is listed.

Likewise, two single tracks that spell a station differently are taken for two routes, if each has
a train.

## What's proved
**The file.** If it's accepted:
- The lines, runs, stops, walks, margins, protected connections and their limits that are checked
  are the file's, with none added or left out.
- Every run between two stations of a single track is checked against the trains that oppose it,
  even if its line skips a halt, turns back or uses the track twice.
- No other run passes two stations of a single track, by what the file's tracks list between its
  ends. The proof knows no more of the railway than those lists say.
- Some train runs over each single track.
- No double track leaves a single track for stations that aren't on it, and then comes back to it
  at a different station.

**The timetable.** The search's answer is checked on every run. That check is proved to accept
exactly the timetables in which:
- Opposing trains are never on a single track together, whichever hours they run in. A second proof,
  src/head_on.stet, shows from the file's own stations that no accepted timetable has such a moment.
- Of two trains that run the same way over a single track, the same one is at least a minute ahead
  at both ends, whichever hours they run in, and even if they're two trips of one line.
  src/overtaking.stet shows that from the file's own stations too.
- A protected connection's onward train never leaves during the walk, and leaves within its limit.
- Every run takes its planned time, and every stop is within its limits.

**The old timetable.** Its lines start at the minutes that the C module gave for this network, and no
stop is stretched. If it's valid:
- The new total wait is no more than the old, and nor is the wait at changes alone.
- It stays as it is, unless the new one has less waiting.
- The command never exits with 1. It would still exit with 4 if the C module disagreed.

**The report.** Apart from the help, all that goes to standard output is one report, of the checked
timetable for the input that was read. Once the options are accepted, the exit code is 0 only if all
of it was written. Its tables are made from:
- A row for each departure and no other, with the right station, minute and line.
- A row for each improved or worsened connection and no other, with the right station, lines,
  passengers and waits.
- The right totals for both timetables.

None of this proves that the command finishes, or that it never panics.

## What's only tested
- That a fair file is accepted, and what's said of a bad one. The JSON is read by Stet's own library.
- That a file is refused if a double track parts two neighbors on a single track with another of
  its stations, or if two stations' names read the same.
- That the input comes from the file that the command line names.
- That the search finds valid timetables, and good ones.
- Laying the report's rows out as text, and their order. So are the destinations, the notes on
  stretched stops and protected connections, the count of unchanged ones, and the lists of faults.
  test/large.py checks the rules from the printed text alone, for up to 200 lines.
- The C module in legacy/ and its glue, src/old_module.c. Their placement is compared with a plain
  version in Stet for up to 8 lines, and with one in test/large.py for up to 200. They run in a
  sandbox. On every run they also score the new timetable and look for conflicts, and it's only
  printed if they agree. They know nothing of the order of trains.
