Best layout
  Drive main      at head
  Take-up         at tail
  Counterweight   33 plates, 330.0 kg with the carriage
  Governing case  sag before head, braking, bags on brow>head
  At most         211 plates, for strength at head, starting, bags on tail>brow

Without power, trusting 50% of the friction
  WARNING: the belt runs backward. It takes a backstop or brake of 621 N to hold it.
    Worst loading: bags on tail>brow
  WARNING: the belt runs forward. It takes a brake of 67 N to hold it.
    Worst loading: bags on brow>head

Lightest counterweight for each layout
  Drive at  Take-up at  Plates  Mass kg  Peak N  Governing case
  head      tail            33    330.0    3224  sag before head, braking, bags on brow>head

Motor power, the most under any loading
  Drive  Running kW  Starting kW  Holding back kW  Braking force N
  main         1.76         2.24             0.00              334

Pulley loads in the best layout, the most under any loading
  Pulley  Load N  Entering N  Leaving N  While
  tail      3236        1618       1618  running
  head      4727        3224       1518  starting

Load cases, with the force in N that the drives give together
  Case  Running  Starting  Braking  Without power  Loading
  A         315       525        0  stays          empty
  B        1252      1762      487  RUNS BACKWARD  full
  C        1406      1796      821  RUNS BACKWARD  bags on tail>brow
  D         161       491     -334  RUNS FORWARD   bags on brow>head

Tension in N around the best layout, running
  Point             A     B     C     D
  leaving tail   1618  1618  1618  1618
  brow           1865  2956  2956  1865
  entering head  1853  2791  2944  1699
  leaving head   1618  1618  1618  1618
  entering tail  1618  1618  1618  1618
  leaving tail   1618  1618  1618  1618

Tension in N around the best layout, starting
  Point             A     B     C     D
  leaving tail   1618  1618  1618  1618
  brow           1925  3196  3196  1925
  entering head  1953  3191  3224  1919
  leaving head   1518  1518  1518  1518
  entering tail  1618  1618  1618  1618
  leaving tail   1618  1618  1618  1618

Tension in N around the best layout, braking
  Point             A     B     C     D
  leaving tail   1618  1618  1618  1618
  brow           1775  2596  2596  1775
  entering head  1703  2191  2524  1369
  leaving head   1768  1768  1768  1768
  entering tail  1618  1618  1618  1618
  leaving tail   1618  1618  1618  1618
