Departures
  Westheim  :45  IR   to Aarfeld  was :40
  Aarfeld   :07  New  to Birkegg
  Birkegg   :20  S1   to Aarfeld

Departures moved: 1

Connections improved: 0

Connections worsened: 0

Connections unchanged: 1

Wait in passenger minutes an hour
                      Old  New
  Changing trains       0    0
  In stretched stops    0    0
  Total                 0    0

The old timetable isn't valid, so its wait sets no limit:
  IR leaves Westheim at :40, outside its window :45 to :45
