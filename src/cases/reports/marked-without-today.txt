Departures
  Westheim  :47  IR       to Aarfeld
  Aarfeld   :09  S1 up    to Oberwil  was :21
  Birkegg   :19  S1 up    to Oberwil  was :31
            :54  S1 down  to Aarfeld
  Oberwil   :45  S1 down  to Aarfeld

Connections improved: 1
  At       From  To     Passengers  Old wait  New wait
  Aarfeld  IR    S1 up          70        12         0

Connections worsened: 0

Connections unchanged: 0

Wait in passenger minutes an hour
                      Old  New
  Changing trains     840    0
  In stretched stops    0    0
  Total               840    0
