Departures
  Westheim  :40  IR   to Aarfeld
  Aarfeld   :06  New  to Seestadt
  Birkegg   :55  S1   to Aarfeld

Departures moved: 0

Connections improved: 0

Connections worsened: 0

Connections unchanged: 2

Wait in passenger minutes an hour
                      Old  New
  Changing trains      80   80
  In stretched stops    0    0
  Total                80   80
