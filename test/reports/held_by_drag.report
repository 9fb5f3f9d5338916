Best layout
  Drive main      at foot
  Take-up         at top
  Counterweight   6 plates, 60.0 kg with the carriage
  Governing case  grip at foot holding back, stopped, full
  At most         407 plates, for strength at foot, starting, full

Without power, trusting 50% of the friction
  No loading runs backward.
  No loading runs forward.

Lightest counterweight for each layout
  Drive at  Take-up at  Plates  Mass kg  Peak N  Governing case
  foot      top              6     60.0     317  grip at foot holding back, stopped, full

Motor power, the most under any loading
  Drive  Running kW  Starting kW  Holding back kW  Braking force N
  main         0.21         0.23             0.00                0

Pulley loads in the best layout, the most under any loading
  Pulley  Load N  Entering N  Leaving N  While
  top        588         294        294  running
  foot       569         317        252  starting

Load cases, with the force in N that the drives give together
  Case  Running  Starting  Braking  Without power  Loading
  A         335       344      326  stays          empty
  B         326       365      287  stays          full
