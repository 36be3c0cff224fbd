# Notes

## Open questions
- **Where is the old C module?** The spec came without it, so legacy/ holds one that was written
  from the spec's description. It knows nothing of protected connections or stretched stops.
- **What does "protected" promise?** Anyone can wait for the next hour's train, so it's taken to
  mean that the onward train never leaves during the walk. A connection may add a longest time too.
- **Does a stretched stop count as waiting?** It does here, for those on board. So neither the total
  nor the wait at changes alone can exceed a valid old timetable's.
- **Do trains in the same direction need a headway?** The spec only keeps opposing trains apart, so
  two trains may enter a single track together from the same end. Platforms aren't counted either.

## Rules that always hold
1. Opposing trains never meet on single track, including across the top of the hour.
2. A protected connection always leaves the time to walk to the other train.
3. Passengers never wait longer in total than under a valid old timetable.
4. No train runs faster or stops more briefly than planned, or stands longer than it's allowed to.
5. If the old timetable is valid, there's always a timetable to print.
6. What's printed is the timetable that was checked, and no worsened connection is left out.
