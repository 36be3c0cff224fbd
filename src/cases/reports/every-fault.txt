Departures
  Aarfeld  :36  Slow  to Birkegg  was :50
           :49  Fast  to Birkegg  was :55
  Birkegg  :59  Back  to Aarfeld  was :09

Connections improved: 2
  At       From  To    Passengers  Old wait  New wait
  Birkegg  Slow  Back          10        56         0  protected
  Birkegg  Fast  Back           4         4         0

Connections worsened: 0

Connections unchanged: 0

Wait in passenger minutes an hour
                      Old  New
  Changing trains     576    0
  In stretched stops    0    0
  Total               576    0

The old timetable isn't valid, so its wait sets no limit:
  Slow and Back conflict on single track Aarfeld - Birkegg
  Slow and Fast don't keep their order on single track Aarfeld - Birkegg
  the protected connection from Slow to Back at Birkegg is broken
  Fast leaves Aarfeld at :55, outside its window :40 to :49
