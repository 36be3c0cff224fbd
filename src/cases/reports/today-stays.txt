Departures
  Westheim  :50  IR  to Seestadt
  Aarfeld   :11  S1  to Lindach
            :12  IR  to Seestadt  stop stretched by 2 min
  Birkegg   :01  S1  to Lindach

Connections improved: 0

Connections worsened: 0

Connections unchanged: 2

Wait in passenger minutes an hour
                      Old  New
  Changing trains       0    0
  In stretched stops   40   40
  Total                40   40
