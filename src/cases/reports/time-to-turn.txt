Departures
  Aarfeld  :45  Up    to Birkegg
  Birkegg  :01  Down  to Aarfeld  was :55

Connections improved: 1
  At       From  To    Passengers  Old wait  New wait
  Birkegg  Up    Down           0        54         0  protected

Connections worsened: 0

Connections unchanged: 0

Wait in passenger minutes an hour
                      Old  New
  Changing trains       0    0
  In stretched stops    0    0
  Total                 0    0

The old timetable isn't valid, so its wait sets no limit:
  the protected connection from Up to Down at Birkegg is broken
