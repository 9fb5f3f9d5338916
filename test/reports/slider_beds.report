Best layout
  Drive main      at head
  Take-up         at tail
  Counterweight   9 plates, 180.0 kg with the carriage
  Governing case  grip at head, starting, full
  At most         188 plates, for strength at head, starting, full

Without power, trusting 50% of the friction
  No loading runs backward.
  No loading runs forward.

Lightest counterweight for each layout
  Drive at  Take-up at  Plates  Mass kg  Peak N  Governing case
  head      tail             9    180.0    2361  grip at head, starting, full

Motor power, the most under any loading
  Drive  Running kW  Starting kW  Holding back kW  Braking force N
  main         1.70         1.91             0.00                0

Pulley loads in the best layout, the most under any loading
  Pulley  Load N  Entering N  Leaving N  While
  tail      1765         883        883  running
  head      3195        2361        834  starting

Load cases, with the force in N that the drives give together
  Case  Running  Starting  Braking  Without power  Loading
  A         193       257      129  stays          empty
  B        1363      1527     1199  stays          full
  C        1010      1134      886  stays          bags on foot>head
