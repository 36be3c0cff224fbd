# Connections Every Hour

Plans a railway timetable that repeats every hour, so that passengers wait less when they change.
The old C module places the busiest line first and never revisits it. This command starts from that
timetable, shifts connected groups of lines together and stretches stops. It prints each station's
departure minutes, and the connections that got better or worse.

    stet build                       # needs a C compiler; keep tmp/main.foreign beside tmp/main
    tmp/main examples/aarfeld.json

Part of what that prints:

    Departures
      Westheim    :00  IR east  to Seestadt
      Aarfeld     :12  IR west  to Westheim
                  :20  IR east  to Seestadt
      Oberwil     :45  S1 up    to Hochtal     stop stretched by 1 min

    Connections improved: 8
      At        From     To       Passengers  Old wait  New wait
      Aarfeld   S1 down  IR west          75        12         0  protected

    Connections worsened: 2
      At        From     To     Passengers  Old wait  New wait
      Aarfeld   IR west  S1 up          40         0         8

    Wait in passenger minutes an hour
                           Old   New
      Changing trains     4122  2376
      In stretched stops     0   440
      Total               4122  2816

A connection's wait is the time on the platform after the walk. On four cores, 40 lines take about
2 seconds, and 200 about 12. `--sweeps 5000` searches five times as long. The search may miss the
best timetable, or fail to find a valid one that exists.

The exit code is 1 if no valid timetable was found, 2 for bad input, 3 if output was lost, and 4 if
the C module disagrees about the new timetable's conflicts or wait.

## The network file
It's JSON with four lists, as in [examples/aarfeld.json](examples/aarfeld.json). Times are whole
minutes, and passengers are counted per hour.

| In | Field | Meaning |
|-|-|-|
| `lines` | `name`, `calls` | One train an hour. List each direction as its own line. |
| | `passengers` | How busy it is, which sets the old module's order. |
| a line's `calls` | `at` | The station. List the ends of each track, even where the train doesn't stop. |
| | `run` | The time from the call before. The first call has none. |
| | `stop`, `stretch` | The shortest stop, and how much longer it may be. Both default to 0. |
| | `aboard` | Who sits through the stop. It's needed with `stretch`. |
| `single_tracks` | `stations` | In order. Trains can pass each other only at the first and the last. |
| | `margin` | How long it stays empty before a train enters the other way. It defaults to 0. |
| `double_tracks` | `stations` | Trains can pass anywhere. Every run has to be on a track of one kind. |
| `connections` | `at`, `from`, `to` | The station, and the two lines. |
| | `walk`, `passengers` | The walking time, and how many change. |
| | `protected` | If true, the onward train never leaves during the walk. |
| | `within` | Optionally, a protected one's longest time from arrival to departure. |

## What's proved
The search's answer is checked on every run. That check is proved to accept exactly the timetables
in which:
- Opposing trains are never on a single track together, whichever hours they run in.
- A protected connection's onward train never leaves during the walk, and leaves within its limit.
- Every run takes its planned time, and every stop is within its limits.

The choice between the old timetable and the search's is proved too. If the old one is valid, a
timetable is always chosen, and its total wait is no more than the old one's.

## What's only tested
- Reading the file, which includes finding the trains that use each single track.
- That the search finds valid timetables, and good ones.
- The printed report. test/large.py checks the rules from that text alone, for up to 200 lines.
- The C module in legacy/ and its glue, src/old_module.c. They run in a sandbox. On every run they
  also score the new timetable and look for conflicts, and it's only printed if they agree.
