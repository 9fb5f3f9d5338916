Best layout
  Drive one       at head
  Drive two       at mid
  Take-up         at tail
  Counterweight   9 plates, 180.0 kg with the carriage
  Governing case  grip at mid, starting, full
  At most         265 plates, for strength at head, starting, full

Without power, trusting 50% of the friction
  WARNING: the belt runs backward. It takes a backstop or brake of 2956 N to hold it.
    Worst loading: full
    Each drive needs its own: 1478 N for one, 1478 N for two
  No loading runs forward.

Lightest counterweight for each layout
  Drive at  Take-up at  Plates  Mass kg  Peak N  Governing case
  head,mid  tail             9    180.0    4808  grip at mid, starting, full

Motor power, the most under any loading
  Drive  Running kW  Starting kW  Holding back kW  Braking force N
  one          2.19         2.35             0.00                0
  two          2.19         2.35             0.00                0

Pulley loads in the best layout, the most under any loading
  Pulley  Load N  Entering N  Leaving N  While
  tail      1765         883        883  running
  head      7734        4808       2926  starting
  mid       3809        2845        964  starting

Load cases, with the force in N that the drives give together
  Case  Running  Starting  Braking  Without power  Loading
  A          86       146       26  stays          empty
  B        3503      3763     3243  RUNS BACKWARD  full
