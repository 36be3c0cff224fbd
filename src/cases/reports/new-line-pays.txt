Departures
  Westheim  :40  IR   to Aarfeld
  Aarfeld   :02  New  to Seestadt
  Birkegg   :51  S1   to Aarfeld   was :55

Departures moved: 1

Connections improved: 1
  At       From  To   Passengers  Old wait  New wait
  Aarfeld  IR    New          20         4         0

Connections worsened: 0

Connections unchanged: 1

Wait in passenger minutes an hour
                      Old  New
  Changing trains      80    0
  In stretched stops    0    0
  Total                80    0
