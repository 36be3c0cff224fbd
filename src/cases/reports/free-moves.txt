Departures
  Westheim  :50  IR  to Aarfeld
  Aarfeld   :12  S1  to Hochtal  was :22
  Birkegg   :22  S1  to Hochtal  was :32
  Oberwil   :31  S1  to Hochtal  was :41

Connections improved: 1
  At       From  To  Passengers  Old wait  New wait
  Aarfeld  IR    S1          12        10         0

Connections worsened: 0

Connections unchanged: 0

Wait in passenger minutes an hour
                      Old  New
  Changing trains     120    0
  In stretched stops    0    0
  Total               120    0
