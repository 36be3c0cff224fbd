Departures
  Westheim  :43  IR  to Aarfeld  was :50
  Aarfeld   :05  S1  to Oberwil  was :12
  Birkegg   :16  S1  to Oberwil  was :23, stop stretched by 1 min

Connections improved: 0

Connections worsened: 0

Connections unchanged: 1

Wait in passenger minutes an hour
                      Old  New
  Changing trains       0    0
  In stretched stops   30   30
  Total                30   30

The old timetable isn't valid, so its wait sets no limit:
  S1 leaves Aarfeld at :12, outside its window :55 to :05
