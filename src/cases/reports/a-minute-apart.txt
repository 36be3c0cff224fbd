Departures
  Westheim  :00  IR    to Aarfeld
  Aarfeld   :12  Slow  to Birkegg
            :13  Fast  to Birkegg

Connections improved: 0

Connections worsened: 1
  At       From  To    Passengers  Old wait  New wait
  Aarfeld  IR    Fast          10         0         1  protected

Connections unchanged: 1

Wait in passenger minutes an hour
                      Old  New
  Changing trains       0   10
  In stretched stops    0    0
  Total                 0   10

The old timetable isn't valid, so its wait sets no limit:
  Slow and Fast don't keep their order on single track Aarfeld - Birkegg
