Best layout
  Drive main      at foot
  Take-up         at top
  Counterweight   14 plates, 70.0 kg with the carriage
  To hang         15 plates, 75.0 kg with the carriage (1 spare)
  Governing case  grip at foot holding back, stopped, full (warm)
  At most         814 plates, for strength at foot, starting, full (usual)

Without power, trusting 50% of the friction
  No loading runs backward.
  WARNING: the belt runs forward. It takes a brake of 7 N to hold it.
    Worst loading: full (warm)

Lightest counterweight for each layout
  Drive at  Take-up at  Plates  Mass kg  Peak N  Governing case
  foot      top             14     70.0     366  grip at foot holding back, stopped, full (warm)
  bend      top             18     90.0     867  grip at bend, starting, full (usual)

Plates for each condition alone, in the first layout
  Condition  Grip needs  Sag needs  Strength allows
  usual              12          4              814
  warm               14          5              815

Motor power, the most under any loading
  Drive  Running kW  Starting kW  Holding back kW  Braking force N
  main         0.27         0.29             0.00                0

Pulley loads in the best layout, the most under any loading
  Pulley  Load N  Entering N  Leaving N  While
  top        735         368        368  running (usual)
  foot       716         390        325  starting (usual)
  bend       677         339        339  braking (warm)

Load cases, with the force in N that the drives give together (usual)
  Case  Running  Starting  Braking  Without power  Loading
  A         435       444      426  stays          empty
  B         426       465      387  stays          full

Load cases, with the force in N that the drives give together (warm)
  Case  Running  Starting  Braking  Without power  Loading
  A         348       357      339  stays          empty
  B         282       321      243  RUNS FORWARD   full
