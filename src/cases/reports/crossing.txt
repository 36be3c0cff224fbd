Departures
  Aarfeld  :00  Full   to Oberwil
  Birkegg  :27  Full   to Oberwil
           :27  Light  to Aarfeld  stop stretched by 1 min
  Oberwil  :00  Light  to Aarfeld

Connections improved: 0

Connections worsened: 0

Connections unchanged: 0

Wait in passenger minutes an hour
                      Old  New
  Changing trains       0    0
  In stretched stops    0   10
  Total                 0   10

The old timetable isn't valid, so its wait sets no limit:
  Full and Light conflict on single track Aarfeld - Birkegg
