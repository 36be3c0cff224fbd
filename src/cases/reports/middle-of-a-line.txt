Departures
  A  :00  S1  to F
  B  :05  S1  to F
  C  :11  S1  to F  stop stretched by 1 min
  D  :16  S1  to F
  E  :21  S1  to F  was :23
  F  :28  IR  to Z  was :35

Departures moved: 2

Connections improved: 1
  At  From  To  Passengers  Old wait  New wait
  F   S1    IR         800         5         0

Connections worsened: 0

Connections unchanged: 0

Wait in passenger minutes an hour
                       Old  New
  Changing trains     4000    0
  In stretched stops    80   20
  Total               4080   20
