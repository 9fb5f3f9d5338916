Best layout
  Drive first     at head
  Drive second    at snub
  Take-up         at tail
  Counterweight   31 plates, 660.0 kg with the carriage
  To hang         35 plates, 740.0 kg with the carriage (4 spare)
  Governing case  sag after tail, running, full (usual)
  At most         246 plates, for strength at head, starting, full (frost)

Without power, trusting 50% of the friction
  WARNING: the belt runs backward. It takes a backstop or brake of 585 N to hold it.
    Worst loading: full (usual)
    Each drive needs its own: 390 N for first, 195 N for second
  No loading runs forward.

Lightest counterweight for each layout
  Drive at   Take-up at  Plates  Mass kg  Peak N  Governing case
  head,snub  tail            31    660.0    8828  sag after tail, running, full (usual)
  head,snub  bend            32    680.0    9696  sag after tail, braking, full (usual)

Plates for each condition alone, in the first layout
  Condition  Grip needs  Sag needs  Strength allows
  usual              10         31              257
  frost              25         31              246

Motor power, the most under any loading
  Drive   Running kW  Starting kW  Holding back kW  Braking force N
  first         6.02         7.79             0.00                0
  second        3.20         4.14             0.00                0

Pulley loads in the best layout, the most under any loading
  Pulley  Load N  Entering N  Leaving N  While
  tail      7257        3628       3628  running (usual)
  head     13810        9220       5033  starting (frost)
  snub      7928        4510       3924  braking (usual)
  bend      7392        3696       3696  braking (usual)

Load cases, with the force in N that the drives give together (usual)
  Case  Running  Starting  Braking  Without power  Loading
  A        1029      1740      318  stays          empty
  B        3538      5049     2027  RUNS BACKWARD  full

Load cases, with the force in N that the drives give together (frost)
  Case  Running  Starting  Braking  Without power  Loading
  A        1852      2563     1141  stays          empty
  B        5113      6624     3602  stays          full
