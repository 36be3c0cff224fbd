Departures
  C  :00  S1  to D
     :39  S3  to D
     :50  S2  to B
  D  :46  S2  to B
  B  :56  S4  to C
  X  :00  IC  to Y
  Y  :12  IR  to Z  was :30

Connections improved: 1
  At  From  To  Passengers  Old wait  New wait
  Y   IC    IR        3000        18         0

Connections worsened: 0

Connections unchanged: 3

Wait in passenger minutes an hour
                        Old  New
  Changing trains     54000    0
  In stretched stops      0    0
  Total               54000    0
