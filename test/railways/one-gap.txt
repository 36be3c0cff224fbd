Departures
  A  :10  R10  to D
     :11  R51  to C
     :12  R34  to B
     :13  R13  to C
     :46  R1   to D
  B  :00  R9   to A
     :02  R5   to D
     :02  R32  to A
     :05  R40  to A
     :06  R19  to A
     :13  R10  to D
     :15  R51  to C
     :16  R13  to C
     :16  R14  to A
     :17  R38  to A
     :18  R15  to A
     :19  R11  to D
     :20  R36  to D
     :23  R21  to A
     :25  R50  to A
     :27  R52  to A
     :28  R43  to A
     :32  R7   to A
     :34  R39  to A
     :35  R37  to A
     :38  R45  to A
     :39  R31  to A
     :41  R24  to A
     :52  R1   to D
     :52  R4   to A
     :54  R33  to A
     :57  R54  to A
     :58  R49  to A
  C  :09  R2   to B
     :09  R5   to D
     :12  R41  to D
     :19  R10  to D
     :20  R48  to D
     :21  R17  to D
     :24  R27  to D
     :24  R52  to A
     :25  R36  to D
     :25  R43  to A
     :26  R7   to A
     :26  R11  to D
     :31  R39  to A
     :32  R45  to A
     :34  R30  to B
     :38  R24  to A
     :40  R44  to B
     :42  R25  to B
     :44  R33  to A
     :46  R4   to A
     :55  R1   to D
     :55  R9   to A
     :56  R40  to A
     :56  R42  to D
  D  :00  R2   to B
     :01  New  to C
     :02  R22  to C
     :03  R53  to C
     :06  R29  to C
     :15  R8   to C
     :29  R30  to B
     :32  R3   to C
     :33  R16  to C
     :34  R44  to B
     :35  R25  to B
     :37  R23  to C
     :38  R28  to C
     :39  R20  to C
     :42  R4   to A
     :43  R6   to C
     :44  R46  to C
     :46  R35  to C
     :47  R47  to C
     :48  R18  to C
     :49  R12  to C
     :50  R40  to A
     :59  R26  to C

Connections improved: 0

Connections worsened: 0

Connections unchanged: 20

Wait in passenger minutes an hour
                      Old  New
  Changing trains       0    0
  In stretched stops    0    0
  Total                 0    0

The old timetable isn't valid, so its wait sets no limit:
  R2 and New don't keep their order on single track C - D
