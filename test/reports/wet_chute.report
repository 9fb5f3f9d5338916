Best layout
  Drive main      at foot
  Take-up         at top
  Counterweight   31 plates, 310.0 kg with the carriage
  Governing case  grip at foot holding back, stopped, full (wet)
  At most         370 plates, for strength at foot, starting, full (usual)

Without power, trusting 50% of the friction
  No loading runs backward.
  WARNING: the belt runs forward. It takes a brake of 538 N to hold it.
    Worst loading: full (wet)

Lightest counterweight for each layout
  Drive at  Take-up at  Plates  Mass kg  Peak N  Governing case
  foot      top             31    310.0    3341  grip at foot holding back, stopped, full (wet)

Plates for each condition alone, in the first layout
  Condition  Grip needs  Sag needs  Strength allows
  usual              29         22              370
  wet                31         21              407

Motor power, the most under any loading
  Drive  Running kW  Starting kW  Holding back kW  Braking force N
  main         2.53         2.92             0.00              213

Pulley loads in the best layout, the most under any loading
  Pulley  Load N  Entering N  Leaving N  While
  top       3040        1520       1520  running (usual)
  foot      4358        3341       1066  starting (usual)

Load cases, with the force in N that the drives give together (usual)
  Case  Running  Starting  Braking  Without power  Loading
  A         764       879      649  stays          empty
  B        2021      2336     1706  stays          full

Load cases, with the force in N that the drives give together (wet)
  Case  Running  Starting  Braking  Without power  Loading
  A         305       420      190  stays          empty
  B         102       417     -213  RUNS FORWARD   full

Tension in N around the best layout, running (usual)
  Point             A     B
  leaving top    1520  1520
  entering foot  1834  3091
  leaving foot   1131  1131
  entering top   1520  1520
  leaving top    1520  1520

Tension in N around the best layout, starting (usual)
  Point             A     B
  leaving top    1520  1520
  entering foot  1884  3341
  leaving foot   1066  1066
  entering top   1520  1520
  leaving top    1520  1520

Tension in N around the best layout, braking (usual)
  Point             A     B
  leaving top    1520  1520
  entering foot  1784  2841
  leaving foot   1196  1196
  entering top   1520  1520
  leaving top    1520  1520

Tension in N around the best layout, running (wet)
  Point             A     B
  leaving top    1520  1520
  entering foot  1469  1266
  leaving foot   1188  1188
  entering top   1520  1520
  leaving top    1520  1520

Tension in N around the best layout, starting (wet)
  Point             A     B
  leaving top    1520  1520
  entering foot  1519  1516
  leaving foot   1123  1123
  entering top   1520  1520
  leaving top    1520  1520

Tension in N around the best layout, braking (wet)
  Point             A     B
  leaving top    1520  1520
  entering foot  1419  1016
  leaving foot   1253  1253
  entering top   1520  1520
  leaving top    1520  1520
