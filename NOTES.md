# Notes

## Rules that always hold
1. Opposing trains never meet on single track, including across the top of the hour. A file is
   refused if it would hide them behind an unused single track, or a double track around part of one.
2. Trains that run the same way over a single track keep their order at both ends, and at every halt
   where both call, including across the top of the hour.
3. A protected connection always leaves the time to walk to the other train, which leaves within the
   limit that the file gives.
4. No train runs faster or stops more briefly than planned, or stands longer than it's allowed to.
5. No train leaves outside its window, including across the top of the hour. No other rule gives way
   to a window, and a timetable that misses one isn't valid, even if it's the old one.
6. If the old timetable is valid, there's always a timetable, and passengers wait no longer in total
   under it. If the file gives every line's minutes, those are the old timetable.
7. The report is of the timetable that was checked, and leaves out no worsened connection. It marks
   every departure that moves from today's minute and no other, and its count is of those marks.
8. No departure moves for the sake of a saving that doesn't cover the price, even a price of 0. A
   part of the network that has no fault in the old timetable stays as it is there, unless its own
   cost falls.
9. When lines are added and all of today's trains are inside their windows, those trains only move
   if that costs less. Pinning them all never gets a cheaper timetable, or the only one. If any of
   them is outside its window, none is held first, and the file gets just the usual search.
10. The same file and options always give the same timetable.

## Other rules
These are the ones that neither SPEC.md nor README.md gives.

### Tracks and lines
- A train holds a single track from its departure at one end until its arrival at the other. With no
  margin, an opposing train may leave in the minute that it arrives. A train that turns at the end
  has to wait out the margin too.
- A run between two stations of a single track is on it, even if a double track lists them too.
- A line may visit a station twice, but a connection there has to mean one arrival and one departure.

### What's refused
- A line can't start, end, turn or branch off at a halt inside a single track.
- A run may pass whatever any track lists between its ends, or between two other stations that it
  may pass. If that includes two stations of a single track, both of the run's ends have to be on
  that track, or the file wouldn't say when the train is there.
- Two stations can't differ only in case, in spacing, in invisible characters or in how an accent is
  encoded.
- A later call can only have `today` if the line's first call has it. The train has to be able to
  make each `today`, with the shortest stop at each call that has none.
- Unknown fields are refused. A run is 1 to 1,440 minutes, a stop at most 1,440, any other time at
  most 59, and a number of passengers at most a million.
- Windows that can't all be kept aren't refused, even on one line. The exit code is 1.

### The old timetable
- The lines that run today run as given, even if they clash, and their stretched stops count as
  waiting.
- The C module gives a new line the earliest minute with the fewest conflicts, and then the least
  wait. Equally busy lines are placed in the file's order.

### The new timetable and its report
- A part of the network with no line that runs today is turned around the hour by its busiest line,
  which starts as near to its old start as it can. Of two equally busy lines, whether they run today
  or not, the first in the file decides. Later beats earlier by as much.
- Every call but a line's last is printed as a departure, even if its stop is 0 minutes.
- A list of faults has the conflicts, then the trips that don't keep their order, then the broken
  connections, and last the departures outside their windows, in the file's order. Two trips get one
  line wherever they lose their order, and the line that's earlier in the file is named first.
- If no valid timetable is found, none is printed, and the closest one's faults go to standard error.
  That's the one found that's out by the fewest minutes, from a window or from any other rule. Of
  two that are as close, it's the one that keeps nearer to its windows.
