Departures
  Westheim  :38  IR      to Aarfeld
  Aarfeld   :00  School  to Oberwil
            :59  S2      to Seestadt
  Birkegg   :13  School  to Oberwil   stop stretched by 3 min

Connections improved: 0

Connections worsened: 0

Connections unchanged: 2

Wait in passenger minutes an hour
                      Old  New
  Changing trains       0    0
  In stretched stops    0   30
  Total                 0   30

The old timetable isn't valid, so its wait sets no limit:
  IR leaves Westheim at :00, outside its window :38 to :38
  School leaves Birkegg at :32, outside its window :13 to :20
  S2 leaves Aarfeld at :21, outside its window :50 to :01
