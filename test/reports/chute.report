Best layout
  Drive main      at foot
  Take-up         at top
  Counterweight   31 plates, 620.0 kg with the carriage
  Governing case  grip at foot holding back, stopped, full
  At most         203 plates, for strength at top, running, full

Without power, trusting 50% of the friction
  No loading runs backward.
  WARNING: the belt runs forward. It takes a brake of 1523 N to hold it.
    Worst loading: full

Lightest counterweight for each layout
  Drive at  Take-up at  Plates  Mass kg  Peak N  Governing case
  foot      top             31    620.0    3040  grip at foot holding back, stopped, full

Motor power, the most under any loading
  Drive  Running kW  Starting kW  Holding back kW  Braking force N
  main         0.70         0.85             0.30              615

Pulley loads in the best layout, the most under any loading
  Pulley  Load N  Entering N  Leaving N  While
  top       6080        3040       3040  running
  foot      5100        2774       2326  braking

Load cases, with the force in N that the drives give together
  Case  Running  Starting  Braking  Without power  Loading
  A         563       678      448  stays          empty
  B        -300        15     -615  RUNS FORWARD   full

Tension in N around the best layout, running
  Point             A     B
  leaving top    3040  3040
  entering foot  2824  1961
  leaving foot   2261  2261
  entering top   3040  3040
  leaving top    3040  3040

Tension in N around the best layout, starting
  Point             A     B
  leaving top    3040  3040
  entering foot  2874  2211
  leaving foot   2196  2196
  entering top   3040  3040
  leaving top    3040  3040

Tension in N around the best layout, braking
  Point             A     B
  leaving top    3040  3040
  entering foot  2774  1711
  leaving foot   2326  2326
  entering top   3040  3040
  leaving top    3040  3040
