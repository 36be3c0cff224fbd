Departures
  Westheim  :00  IR    to Aarfeld
  Aarfeld   :00  Fast  to Birkegg
            :01  Slow  to Birkegg

Connections improved: 0

Connections worsened: 1
  At       From  To    Passengers  Old wait  New wait
  Aarfeld  IR    Slow          10         0         6

Connections unchanged: 1

Wait in passenger minutes an hour
                      Old  New
  Changing trains       0   60
  In stretched stops    0    0
  Total                 0   60

The old timetable isn't valid, so its wait sets no limit:
  Slow and Fast don't keep their order on single track Aarfeld - Birkegg
