Departures
  Westheim  :00  IR     to Aarfeld
  Aarfeld   :12  Slow   to Birkegg
            :12  Local  to Birkegg
            :13  Fast   to Birkegg
  Rüti      :15  Fast   to Birkegg
            :22  Slow   to Birkegg
  Mühlau    :16  Local  to Birkegg

Connections improved: 0

Connections worsened: 0

Connections unchanged: 3

Wait in passenger minutes an hour
                      Old  New
  Changing trains       0    0
  In stretched stops    0    0
  Total                 0    0
