Departures
  Westheim  :50  IR  to Aarfeld
  Aarfeld   :12  S1  to Birkegg
  Birkegg   :23  S2  to Oberwil

Departures moved: 0

Connections improved: 1
  At       From  To  Passengers  Old wait  New wait
  Birkegg  S1    S2          10        37         0

Connections worsened: 0

Connections unchanged: 1

Wait in passenger minutes an hour
                      Old  New
  Changing trains     370    0
  In stretched stops    0    0
  Total               370    0
