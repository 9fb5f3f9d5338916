Best layout
  Drive main      at head
  Take-up         at low
  Counterweight   32 plates, 860.0 kg with the carriage
  Governing case  sag before dip, braking, bags on tail>foot and bridge>dip
  At most         43 plates, for strength at head, starting, bags on tail>brow and dip>head

Without power, trusting 50% of the friction
  WARNING: the belt runs backward. It takes a backstop or brake of 3303 N to hold it.
    Worst loading: bags on foot>bridge and dip>head
  WARNING: the belt runs forward. It takes a brake of 1704 N to hold it.
    Worst loading: bags on brow>dip

Lightest counterweight for each layout
  Drive at  Take-up at  Plates  Mass kg  Peak N  Governing case
  head      low             32    860.0   14628  sag before dip, braking, bags on tail>foot and bridge>dip
  head      high            36    960.0   14896  sag before dip, braking, bags on tail>foot and bridge>dip
  head      tail            41   1085.0   14533  grip at head, starting, bags on tail>brow and dip>head
  low       tail            49   1285.0   15726  grip at low, starting, bags on tail>brow and dip>head
  tail      low           none        -       -  needs 114 plates for grip at tail, starting, bags on tail>brow and dip>head
                                                 but over 100 plates is too much for strength at bridge, braking, bags on bridge>dip
  tail      high          none        -       -  needs 116 plates for grip at tail, starting, bags on tail>brow and dip>head
                                                 but over 104 plates is too much for strength at bridge, braking, bags on bridge>dip
  low       high          none        -       -  needs 126 plates for grip at low, starting, bags on tail>brow and dip>head
                                                 but over 104 plates is too much for strength at under, braking, bags on tail>foot and bridge>dip

Motor power, the most under any loading
  Drive  Running kW  Starting kW  Holding back kW  Braking force N
  main        13.13        18.26             0.99             2645

Pulley loads in the best layout, the most under any loading
  Pulley  Load N  Entering N  Leaving N  While
  tail     10829        5363       5466  starting
  head     18863       14628       4441  starting
  high      9362        4643       4719  braking
  low       8434        4172       4262  running

Load cases, with the force in N that the drives give together
  Case  Running  Starting  Braking  Without power  Loading
  A        1738      3268      208  stays          empty
  B        5042      8344     1741  RUNS BACKWARD  full
  C        6780      8966     4594  RUNS BACKWARD  bags on foot>bridge and dip>head
  D        -660      1263    -2584  RUNS FORWARD   bags on brow>dip
  E           0      2646    -2645  RUNS FORWARD   bags on tail>foot and bridge>dip
  F        7441     10349     4533  RUNS BACKWARD  bags on tail>brow and dip>head
