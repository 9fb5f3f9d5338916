No layout works.

Without power, trusting 50% of the friction
  WARNING: the belt runs backward. It takes a backstop or brake of 3651 N to hold it.
    Worst loading: bags on foot>bridge and dip>head (summer)
  WARNING: the belt runs forward. It takes a brake of 2016 N to hold it.
    Worst loading: bags on brow>dip (summer)

Lightest counterweight for each layout
  Drive at  Take-up at  Plates  Mass kg  Peak N  Governing case
  head      low           none        -       -  needs 38 plates for sag before dip, braking, bags on tail>foot and bridge>dip (summer)
                                                 but over 36 plates is too much for strength at head, starting, bags on tail>brow and dip>head (winter)

Plates for each condition alone, in the first layout
  Condition  Grip needs  Sag needs  Strength allows
  usual              31         32               43
  winter             35         28               36
  summer             34         38               49

Motor power, the most under any loading
  Drive  Running kW  Starting kW  Holding back kW  Braking force N
  main        14.71        19.84             1.93             3469

Load cases, with the force in N that the drives give together (usual)
  Case  Running  Starting  Braking  Without power  Loading
  A        1738      3268      208  stays          empty
  B        5042      8344     1741  RUNS BACKWARD  full
  C        6780      8966     4594  RUNS BACKWARD  bags on foot>bridge and dip>head
  D        -660      1263    -2584  RUNS FORWARD   bags on brow>dip
  E           0      2646    -2645  RUNS FORWARD   bags on tail>foot and bridge>dip
  F        7441     10349     4533  RUNS BACKWARD  bags on tail>brow and dip>head

Load cases, with the force in N that the drives give together (winter)
  Case  Running  Starting  Braking  Without power  Loading
  A        2260      3790      730  stays          empty
  B        6040      9342     2738  stays          full
  C        7476      9662     5289  RUNS BACKWARD  bags on foot>bridge and dip>head
  D         -35      1889    -1958  RUNS FORWARD   bags on brow>dip
  E         824      3470    -1821  RUNS FORWARD   bags on tail>foot and bridge>dip
  F        8335     11243     5427  RUNS BACKWARD  bags on tail>brow and dip>head

Load cases, with the force in N that the drives give together (summer)
  Case  Running  Starting  Braking  Without power  Loading
  A        1217      2747     -313  stays          empty
  B        4045      7346      743  RUNS BACKWARD  full
  C        6085      8271     3899  RUNS BACKWARD  bags on foot>bridge and dip>head
  D       -1286       638    -3210  RUNS FORWARD   bags on brow>dip
  E        -823      1822    -3469  RUNS FORWARD   bags on tail>foot and bridge>dip
  F        6547      9455     3639  RUNS BACKWARD  bags on tail>brow and dip>head
