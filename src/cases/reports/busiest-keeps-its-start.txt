Departures
  Aarfeld   :02  New  to Seestadt
  Westheim  :40  IR   to Aarfeld
  Birkegg   :51  S1   to Aarfeld   was :10

Connections improved: 1
  At       From  To   Passengers  Old wait  New wait
  Aarfeld  IR    New          20        19         0

Connections worsened: 0

Connections unchanged: 1

Wait in passenger minutes an hour
                      Old  New
  Changing trains     380    0
  In stretched stops    0    0
  Total               380    0
