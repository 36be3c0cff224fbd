Departures
  Westheim  :55  IR  to Seestadt
  Aarfeld   :06  IR  to Seestadt  was :09
  Birkegg   :57  S1  to Aarfeld

Connections improved: 0

Connections worsened: 1
  At       From  To  Passengers  Old wait  New wait
  Aarfeld  S1    IR          10         0        57

Connections unchanged: 0

Wait in passenger minutes an hour
                      Old  New
  Changing trains       0  570
  In stretched stops  900    0
  Total               900  570
