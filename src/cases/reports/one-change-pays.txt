Departures
  Westheim  :00  IR  to Birkegg
  Aarfeld   :20  IR  to Birkegg
            :25  S3  to Lindach
  Birkegg   :29  S1  to Oberwil  was :44

Departures moved: 1

Connections improved: 1
  At       From  To  Passengers  Old wait  New wait
  Birkegg  IR    S1          20        15         0

Connections worsened: 0

Connections unchanged: 1

Wait in passenger minutes an hour
                      Old  New
  Changing trains     310   10
  In stretched stops    0    0
  Total               310   10
