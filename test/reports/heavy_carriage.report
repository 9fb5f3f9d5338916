Best layout
  Drive main      at tail
  Take-up         at head
  Counterweight   0 plates, 2000.0 kg with the carriage
  Governing case  sag after tail, starting, full
  At most         101 plates, for strength at tail, starting, empty

Without power, trusting 50% of the friction
  No loading runs backward.
  No loading runs forward.

Lightest counterweight for each layout
  Drive at  Take-up at  Plates  Mass kg  Peak N  Governing case
  tail      head             0   2000.0   10006  sag after tail, starting, full
  head      tail             0   2000.0   11658  sag after tail, running, full

Motor power, the most under any loading
  Drive  Running kW  Starting kW  Holding back kW  Braking force N
  main         3.03         5.13             0.00                7

Pulley loads in the best layout, the most under any loading
  Pulley  Load N  Entering N  Leaving N  While
  tail     19418        9706       9712  braking
  head     19613        9807       9807  running

Load cases, with the force in N that the drives give together
  Case  Running  Starting  Braking  Without power  Loading
  A         331       668       -7  stays          empty
  B        1213      2050      375  stays          full
