Departures
  A  :50  Ring  to A
  B  :56  Ring  to A
  C  :02  Ring  to A
  D  :08  Ring  to A

Connections improved: 0

Connections worsened: 0

Connections unchanged: 0

Wait in passenger minutes an hour
                      Old  New
  Changing trains       0    0
  In stretched stops    0    0
  Total                 0    0
