Best layout
  Drive main      at head
  Take-up         at tail
  Counterweight   0 plates, 200.0 kg with the carriage
  Governing case  grip at head, starting, full
  At most         126 plates, for strength at head, starting, full

Without power, trusting 50% of the friction
  No loading runs backward.
  No loading runs forward.

Lightest counterweight for each layout
  Drive at  Take-up at  Plates  Mass kg  Peak N  Governing case
  head      tail             0    200.0    1809  grip at head, starting, full

Motor power, the most under any loading
  Drive  Running kW  Starting kW  Holding back kW  Braking force N
  main         0.92         1.29             0.00                0

Pulley loads in the best layout, the most under any loading
  Pulley  Load N  Entering N  Leaving N  While
  tail      1961         981        981  running
  head      2583        1809        774  starting

Load cases, with the force in N that the drives give together
  Case  Running  Starting  Braking  Without power  Loading
  A         294       414      174  stays          empty
  B         735      1035      435  stays          full
