Departures
  Aarfeld  :00  S1  to Birkegg
           :59  S2  to Birkegg  was :01
  Ruti     :01  S2  to Birkegg  was :03
           :10  S1  to Birkegg

Connections improved: 0

Connections worsened: 0

Connections unchanged: 0

Wait in passenger minutes an hour
                      Old  New
  Changing trains       0    0
  In stretched stops    0    0
  Total                 0    0

The old timetable isn't valid, so its wait sets no limit:
  S1 and S2 don't keep their order on single track Aarfeld - Ruti - Birkegg
