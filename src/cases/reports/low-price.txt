Departures
  Westheim  :00  IR  to Oberwil
  Aarfeld   :16  S1  to Hochtal  was :14
            :20  IR  to Oberwil
  Birkegg   :26  S1  to Hochtal  was :24
            :28  IR  to Oberwil
  Oberwil   :37  S1  to Hochtal  was :35

Departures moved: 3

Connections improved: 1
  At       From  To  Passengers  Old wait  New wait
  Oberwil  IR    S1          15        58         0

Connections worsened: 0

Connections unchanged: 0

Wait in passenger minutes an hour
                      Old  New
  Changing trains     870    0
  In stretched stops    0    0
  Total               870    0
