Best layout
  Drive main      at head
  Take-up         at low
  Counterweight   38 plates, 1010.0 kg with the carriage
  Governing case  grip at head, starting, bags on tail>brow and dip>head (wet)
  At most         40 plates, for strength at head, starting, bags on tail>brow and dip>head (cold)

Without power, trusting 50% of the friction
  WARNING: the belt runs backward. It takes a backstop or brake of 3651 N to hold it.
    Worst loading: bags on foot>bridge and dip>head (warm)
  WARNING: the belt runs forward. It takes a brake of 2016 N to hold it.
    Worst loading: bags on brow>dip (warm)

Lightest counterweight for each layout
  Drive at  Take-up at  Plates  Mass kg  Peak N  Governing case
  head      low             38   1010.0   15752  grip at head, starting, bags on tail>brow and dip>head (wet)
  head      tail            48   1260.0   15701  grip at head, starting, bags on tail>brow and dip>head (wet)
  head      high          none        -       -  needs 42 plates for sag before dip, braking, bags on tail>foot and bridge>dip (warm)
                                                 but over 41 plates is too much for strength at head, starting, bags on tail>brow and dip>head (cold)
  low       tail          none        -       -  needs 57 plates for grip at low, starting, bags on tail>brow and dip>head (wet)
                                                 but over 48 plates is too much for strength at high, starting, bags on tail>brow and dip>head (cold)
  tail      low           none        -       -  needs 122 plates for grip at tail, starting, bags on tail>brow and dip>head (wet)
                                                 but over 97 plates is too much for strength at bridge, braking, bags on bridge>dip (warm)
  tail      high          none        -       -  needs 124 plates for grip at tail, starting, bags on tail>brow and dip>head (wet)
                                                 but over 101 plates is too much for strength at bridge, braking, bags on bridge>dip (warm)
  low       high          none        -       -  needs 133 plates for grip at low, starting, bags on tail>brow and dip>head (wet)
                                                 but over 98 plates is too much for strength at under, braking, bags on tail>foot and bridge>dip (warm)

Plates for each condition alone, in the first layout
  Condition  Grip needs  Sag needs  Strength allows
  usual              31         32               43
  cold               33         30               40
  wet                38         32               43
  warm               34         38               49

Motor power, the most under any loading
  Drive  Running kW  Starting kW  Holding back kW  Braking force N
  main        13.92        19.05             1.93             3469

Pulley loads in the best layout, the most under any loading
  Pulley  Load N  Entering N  Leaving N  While
  tail     12458        6171       6287  starting (cold)
  head     20657       15752       5140  starting (cold)
  high     10945        5448       5497  braking (warm)
  low       9905        4907       4997  running (usual)

Load cases, with the force in N that the drives give together (usual)
  Case  Running  Starting  Braking  Without power  Loading
  A        1738      3268      208  stays          empty
  B        5042      8344     1741  RUNS BACKWARD  full
  C        6780      8966     4594  RUNS BACKWARD  bags on foot>bridge and dip>head
  D        -660      1263    -2584  RUNS FORWARD   bags on brow>dip
  E        7441     10349     4533  RUNS BACKWARD  bags on tail>brow and dip>head

Load cases, with the force in N that the drives give together (cold)
  Case  Running  Starting  Braking  Without power  Loading
  A        1999      3529      469  stays          empty
  B        5541      8843     2240  stays          full
  C        7128      9314     4942  RUNS BACKWARD  bags on foot>bridge and dip>head
  D        -347      1576    -2271  RUNS FORWARD   bags on brow>dip
  E        7888     10796     4980  RUNS BACKWARD  bags on tail>brow and dip>head

Load cases, with the force in N that the drives give together (wet)
  Case  Running  Starting  Braking  Without power  Loading
  A        1738      3268      208  stays          empty
  B        5042      8344     1741  RUNS BACKWARD  full
  C        6780      8966     4594  RUNS BACKWARD  bags on foot>bridge and dip>head
  D        -660      1263    -2584  RUNS FORWARD   bags on brow>dip
  E        7441     10349     4533  RUNS BACKWARD  bags on tail>brow and dip>head

Load cases, with the force in N that the drives give together (warm)
  Case  Running  Starting  Braking  Without power  Loading
  A        1217      2747     -313  stays          empty
  B        4045      7346      743  RUNS BACKWARD  full
  C        6085      8271     3899  RUNS BACKWARD  bags on foot>bridge and dip>head
  D       -1286       638    -3210  RUNS FORWARD   bags on brow>dip
  E        6547      9455     3639  RUNS BACKWARD  bags on tail>brow and dip>head
