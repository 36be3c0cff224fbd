Departures
  A  :00  X  to B
  B  :12  Y  to A  was :00

Connections improved: 0

Connections worsened: 0

Connections unchanged: 0

Wait in passenger minutes an hour
                      Old  New
  Changing trains       0    0
  In stretched stops    0    0
  Total                 0    0

The old timetable isn't valid, so its wait sets no limit:
  X and Y conflict on single track A - B
