Departures
  Westheim  :00  IR    to Aarfeld
  Aarfeld   :12  Slow  to Birkegg
            :28  Fast  to Birkegg

Connections improved: 0

Connections worsened: 1
  At       From  To    Passengers  Old wait  New wait
  Aarfeld  IR    Fast          10         0        11

Connections unchanged: 1

Wait in passenger minutes an hour
                      Old  New
  Changing trains       0  110
  In stretched stops    0    0
  Total                 0  110

The old timetable isn't valid, so its wait sets no limit:
  Slow and Fast don't keep their order on single track Aarfeld - Birkegg
