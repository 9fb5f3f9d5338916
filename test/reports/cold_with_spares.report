Best layout
  Drive main      at head
  Take-up         at tail
  Counterweight   16 plates, 440.0 kg with the carriage
  To hang         30 plates, 790.0 kg with the carriage (14 spare)
                  but not the 20 spare that you asked for, which is too much for strength
  Governing case  sag after tail, running, full (usual)
  At most         30 plates, for strength at head, starting, full (cold)

Without power, trusting 50% of the friction
  WARNING: the belt runs backward. It takes a backstop or brake of 1318 N to hold it.
    Worst loading: full (usual)
  No loading runs forward.

Lightest counterweight for each layout
  Drive at  Take-up at  Plates  Mass kg  Peak N  Governing case
  head      tail            16    440.0    5771  sag after tail, running, full (usual)

Plates for each condition alone, in the first layout
  Condition  Grip needs  Sag needs  Strength allows
  usual               9         16               31
  cold               10         16               30

Motor power, the most under any loading
  Drive  Running kW  Starting kW  Holding back kW  Braking force N
  main         5.00         6.57             0.00               96

Pulley loads in the best layout, the most under any loading
  Pulley  Load N  Entering N  Leaving N  While
  tail      7747        3874       3874  running (usual)
  head     11282        7487       3952  starting (cold)

Load cases, with the force in N that the drives give together (usual)
  Case  Running  Starting  Braking  Without power  Loading
  A         389       753      -96  stays          empty
  B        2514      3403     1329  RUNS BACKWARD  full

Load cases, with the force in N that the drives give together (cold)
  Case  Running  Starting  Braking  Without power  Loading
  A         545       909       60  stays          empty
  B        2833      3722     1648  RUNS BACKWARD  full
