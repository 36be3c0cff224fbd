Departures
  Aarfeld  :55  S1  to Birkegg
           :56  S2  to Birkegg
           :57  RE  to Birkegg
  Ruti     :02  S1  to Birkegg
           :03  S2  to Birkegg

Connections improved: 0

Connections worsened: 0

Connections unchanged: 0

Wait in passenger minutes an hour
                      Old  New
  Changing trains       0    0
  In stretched stops    0    0
  Total                 0    0
