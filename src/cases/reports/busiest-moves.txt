Departures
  Westheim  :00  IR  to Aarfeld  was :50
  Aarfeld   :22  S1  to Hochtal
  Birkegg   :32  S1  to Hochtal
  Oberwil   :41  S1  to Hochtal

Departures moved: 1

Connections improved: 1
  At       From  To  Passengers  Old wait  New wait
  Aarfeld  IR    S1          12        10         0

Connections worsened: 0

Connections unchanged: 0

Wait in passenger minutes an hour
                      Old  New
  Changing trains     120    0
  In stretched stops    0    0
  Total               120    0
