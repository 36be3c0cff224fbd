# Notes

## Open questions
- Should the other trains be held if one of today's is outside its window? Rule 14 is taken to be
  about files in which all of them are inside. Any other gets just the usual search, so its new
  lines may move trains that could have stayed.

## Rules that always hold
1. Opposing trains never meet on single track, including across the top of the hour. A file is
   refused if it would hide them behind an unused single track, or a double track around part of one.
2. Trains that run the same way over a single track keep their order at both ends, and at every halt
   where both call, including across the top of the hour.
3. A protected connection always leaves the time to walk to the other train, which leaves within the
   limit that the file gives.
4. Passengers never wait longer in total than under a valid old timetable.
5. No train runs faster or stops more briefly than planned, or stands longer than it's allowed to.
6. If the old timetable is valid, the command never says that it found none.
7. What's printed is the timetable that was checked, and no worsened connection is left out.
8. No train leaves outside its window, including across the top of the hour. No other rule gives way
   to a window, and a timetable that misses one isn't valid, even if it's the old one.
9. If the file gives every line's minutes and they're valid, there's always a timetable, and its
   total wait is no more than today's.
10. Every departure that moves from today's minute is marked, and no other is.
11. No departure moves for the sake of a saving that doesn't cover the price, even a price of 0.
12. The count of moved departures is the number that are marked.
13. A part of the network that has no fault in the old timetable stays as it is there, unless its own
    cost falls.
14. When lines are added, pinning all of today's trains never gets a cheaper timetable, or the
    only one, provided that they run within their windows. They only move if that costs less.

## Other rules
- A train holds a single track from its departure at one end until its arrival at the other. With no
  margin, an opposing train may leave in the minute that it arrives. A train that turns at the end
  has to wait out the margin too.
- Two trips the same way that don't keep their order get one line in a list of faults, wherever they
  lose it, after the conflicts and before the broken connections. The line that's earlier in the
  file is named first.
- Departures outside their windows come last in a list of faults, in the file's order.
- Platforms aren't counted.
- A line can't start, end, turn or branch off at a halt inside a single track. Such a file is refused.
- A run may pass whatever any track lists between its ends, or between two other stations that it
  may pass. If that includes two stations of a single track, both of the run's ends have to be on
  that track. Otherwise the file is refused, since it doesn't say when the train is there.
- A file is refused if no train runs over one of its single tracks, since an end may be misspelled.
- A run between two stations of a single track is on it, even if a double track lists them too.
- A file is refused if one double track lists a station of a single track, then only stations that
  aren't on it, and then a different station of it. A halt may be misspelled or left off. A double
  track that really goes another way is listed in two parts, as B, Y and Y, C.
- If two stations are next to each other on a single track, a double track that lists both has to
  have them next to each other too.
- The two directions of a route aren't tied together. To keep time for turning a train, add a
  protected connection with no passengers, and a `within` of 59.
- A line may visit a station twice, but a connection there has to mean one arrival and one departure.
- A stretched stop counts as waiting, for those on board.
- The C module in legacy/ stands for the old one, and was written from the spec's description. It
  knows nothing of protected connections, windows or the order of trains, and stretches no stop.
- In the old timetable, the lines that run today run as given, even if they clash, and their
  stretched stops count as waiting. The old module places the new lines around them.
- The old module gives a line the earliest minute with the fewest conflicts, and then the least wait.
  Equally busy lines are placed in the file's order.
- A timetable's cost is its total wait, plus `--move-cost` for each marked departure, however far it
  moves. The price is 0 to 1,000,000. At 0 the cost is just the wait, and no count is printed.
- A valid old timetable stays as it is unless the new one costs less. An invalid one is replaced at
  any price, by the cheapest valid one that's found. It's still compared with, and the report lists
  its faults.
- The wait at changes alone may only rise above a valid old timetable's if that has a stretch.
- Each part of the network that connections and single tracks tie together has a lead. That's its
  busiest line that runs today, or else its busiest line, and the first in the file on a tie. Of the
  ways to turn the whole part around the hour that keep its windows, the printed one starts the lead
  nearest to its old start. Later beats earlier by as much. If moves have a price, that only decides
  among the turns with the fewest moves.
- No moved departure, and no row of consecutive departures of one line, could go back to today's
  minutes alone and leave a valid timetable that costs no more. Nor could a set of changed lines
  that connections and single tracks tie together, so a saving elsewhere doesn't pay for them.
- No line that runs today could shift as a whole to start nearer to today's minute, and leave a
  valid timetable with no more cost and no more moved departures. Later beats earlier by as much.
- A departure of a line that runs today is marked if it moves, even where its call has no `today`.
  A new line's never is.
- A file is refused if a last call has `today` or `window`, or a later call has `today` and the
  first doesn't. So is a `today` that the train can't make, with the shortest stop at each call that
  has none.
- Windows that can't all be kept aren't a mistake in the file, even on one line. The exit code is 1.
- The same file and options always give the same timetable.
- If no valid timetable is found, none is printed, and the closest one's faults go to standard error.
  That's the one found that's out by the fewest minutes, from a window or from any other rule. Of
  two that are as close, it's the one that keeps nearer to its windows.
- Every call but a line's last is printed as a departure, even if its stop is 0 minutes.
- Names are compared exactly. A file is refused if two stations differ only in case, in spacing, in
  invisible characters or in how an accent is encoded.
- Unknown fields are refused. A run is 1 to 1,440 minutes, a stop at most 1,440, any other time at
  most 59, and a number of passengers at most a million.
