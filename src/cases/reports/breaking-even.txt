Departures
  Westheim  :50  IR  to Aarfeld
  Aarfeld   :22  S1  to Hochtal
  Birkegg   :32  S1  to Hochtal
  Oberwil   :41  S1  to Hochtal

Departures moved: 0

Connections improved: 0

Connections worsened: 0

Connections unchanged: 1

Wait in passenger minutes an hour
                      Old  New
  Changing trains     120  120
  In stretched stops    0    0
  Total               120  120
