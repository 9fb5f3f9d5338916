Best layout
  Drive main      at foot
  Take-up         at top
  Counterweight   23 plates, 287.5 kg with the carriage
  To hang         26 plates, 325.0 kg with the carriage (3 spare)
  Governing case  grip at foot, starting, full
  At most         286 plates, for strength at foot, starting, full

Without power, trusting 50% of the friction
  No loading runs backward.
  No loading runs forward.

Lightest counterweight for each layout
  Drive at  Take-up at  Plates  Mass kg  Peak N  Governing case
  foot      top             23    287.5    3281  grip at foot, starting, full

Motor power, the most under any loading
  Drive  Running kW  Starting kW  Holding back kW  Braking force N
  main         2.53         2.92             0.00                0

Pulley loads in the best layout, the most under any loading
  Pulley  Load N  Entering N  Leaving N  While
  top       3187        1650       1650  running
  foot      4613        3471       1196  starting

Load cases, with the force in N that the drives give together
  Case  Running  Starting  Braking  Without power  Loading
  A         764       879      649  stays          empty
  B        2021      2336     1706  stays          full

Tension in N around the best layout, running
  Point             A     B
  leaving top    1650  1650
  entering foot  1964  3221
  leaving foot   1261  1261
  entering top   1650  1650
  leaving top    1650  1650

Tension in N around the best layout, starting
  Point             A     B
  leaving top    1650  1650
  entering foot  2014  3471
  leaving foot   1196  1196
  entering top   1650  1650
  leaving top    1650  1650

Tension in N around the best layout, braking
  Point             A     B
  leaving top    1650  1650
  entering foot  1914  2971
  leaving foot   1326  1326
  entering top   1650  1650
  leaving top    1650  1650
