Departures
  Zäziwil  :00  Out   to Bowil
  Bowil    :45  Back  to Zäziwil

Connections improved: 1
  At       From  To   Passengers  Old wait  New wait
  Zäziwil  Back  Out           1        36         3  protected

Connections worsened: 1
  At     From  To    Passengers  Old wait  New wait
  Bowil  Out   Back           9         0        33

Connections unchanged: 0

Wait in passenger minutes an hour
                      Old  New
  Changing trains      36  300
  In stretched stops    0    0
  Total                36  300

The old timetable isn't valid, so its wait sets no limit:
  the protected connection from Back to Out at Zäziwil is broken
