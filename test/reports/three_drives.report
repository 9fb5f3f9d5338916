Best layout
  Drive west      at head
  Drive east      at snub
  Drive aid       at tail
  Take-up         at bend
  Counterweight   24 plates, 600.0 kg with the carriage
  Governing case  sag before head, braking, bags on brow>head (warm)
  At most         41 plates, for strength at brow, starting, full (usual)

Without power, trusting 50% of the friction
  WARNING: the belt runs backward. It takes a backstop or brake of 2164 N to hold it.
    Worst loading: bags on tail>brow (warm)
    Each drive needs its own: 1237 N for west, 619 N for east, 310 N for aid
  WARNING: the belt runs forward. It takes a brake of 1498 N to hold it.
    Worst loading: bags on brow>head (warm)
    Each drive needs its own: 856 N for west, 428 N for east, 214 N for aid

Lightest counterweight for each layout
  Drive at        Take-up at  Plates  Mass kg  Peak N  Governing case
  head,snub,tail  bend            24    600.0    5913  sag before head, braking, bags on brow>head (warm)

Plates for each condition alone, in the first layout
  Condition  Grip needs  Sag needs  Strength allows
  usual              15         23               41
  warm               17         24               41

Motor power, the most under any loading
  Drive  Running kW  Starting kW  Holding back kW  Braking force N
  west         2.07         2.30             0.73              900
  east         1.04         1.15             0.37              450
  aid          0.52         0.58             0.18              225

Pulley loads in the best layout, the most under any loading
  Pulley  Load N  Entering N  Leaving N  While
  tail      5783        2805       2979  starting (usual)
  head      9001        5505       3629  starting (usual)
  snub      6252        3585       2667  starting (usual)
  bend      5884        2942       2942  running (usual)

Load cases, with the force in N that the drives give together (usual)
  Case  Running  Starting  Braking  Without power  Loading
  A         446       616      276  stays          empty
  B        1546      2010     1082  RUNS BACKWARD  full
  C        3085      3423     2747  RUNS BACKWARD  bags on tail>brow
  D       -1093      -797    -1389  RUNS FORWARD   bags on brow>head

Load cases, with the force in N that the drives give together (warm)
  Case  Running  Starting  Braking  Without power  Loading
  A         312       482      142  stays          empty
  B        1288      1752      824  RUNS BACKWARD  full
  C        2880      3218     2542  RUNS BACKWARD  bags on tail>brow
  D       -1280      -984    -1576  RUNS FORWARD   bags on brow>head
