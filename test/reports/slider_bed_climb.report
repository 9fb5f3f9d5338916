Best layout
  Drive main      at top
  Take-up         at foot
  Counterweight   20 plates, 400.0 kg with the carriage
  Governing case  grip at top, starting, full
  At most         161 plates, for strength at top, starting, full

Without power, trusting 50% of the friction
  WARNING: the belt runs backward. It takes a backstop or brake of 197 N to hold it.
    Worst loading: full
  No loading runs forward.

Lightest counterweight for each layout
  Drive at  Take-up at  Plates  Mass kg  Peak N  Governing case
  top       foot            20    400.0    6103  grip at top, starting, full

Motor power, the most under any loading
  Drive  Running kW  Starting kW  Holding back kW  Braking force N
  main         4.66         5.06             0.00                0

Pulley loads in the best layout, the most under any loading
  Pulley  Load N  Entering N  Leaving N  While
  foot      3923        1961       1961  running
  top       8161        6103       2058  starting

Load cases, with the force in N that the drives give together
  Case  Running  Starting  Braking  Without power  Loading
  A         335       421      248  stays          empty
  B        3725      4045     3405  RUNS BACKWARD  full
