Best layout
  Drive main      at head
  Take-up         at tail
  Counterweight   0 plates, 200.0 kg with the carriage
  To hang         1 plate, 210.0 kg with the carriage (1 spare)
  Governing case  grip at head, starting, full
  At most         126 plates, for strength at head, starting, full

Without power, trusting 50% of the friction
  No loading runs backward.
  No loading runs forward.

Lightest counterweight for each layout
  Drive at  Take-up at  Plates  Mass kg  Peak N  Governing case
  head      tail             0    200.0    1809  grip at head, starting, full

Motor power, the most under any loading
  Drive  Running kW  Starting kW  Holding back kW  Braking force N
  main         0.92         1.29             0.00                0

Pulley loads in the best layout, the most under any loading
  Pulley  Load N  Entering N  Leaving N  While
  tail      2059        1030       1030  running
  head      2681        1858        823  starting

Load cases, with the force in N that the drives give together
  Case  Running  Starting  Braking  Without power  Loading
  A         294       414      174  stays          empty
  B         735      1035      435  stays          full
