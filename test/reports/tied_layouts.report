Best layout
  Drive main      at west
  Take-up         at east
  Counterweight   33 plates, 660.0 kg with the carriage
  Governing case  sag after west, starting, bags on west>east
  At most         196 plates, for strength at west, starting, bags on east>west

Without power, trusting 50% of the friction
  No loading runs backward.
  No loading runs forward.

Lightest counterweight for each layout
  Drive at  Take-up at  Plates  Mass kg  Peak N  Governing case
  west      east            33    660.0    3971  sag after west, starting, bags on west>east
  east      west            33    660.0    3971  sag after east, starting, bags on east>west

Motor power, the most under any loading
  Drive  Running kW  Starting kW  Holding back kW  Braking force N
  main         0.99         1.84             0.00                0

Pulley loads in the best layout, the most under any loading
  Pulley  Load N  Entering N  Leaving N  While
  east      6472        3236       3236  running
  west      6962        3971       2991  starting

Load cases, with the force in N that the drives give together
  Case  Running  Starting  Braking  Without power  Loading
  A         265       490       40  stays          empty
  B         794      1469      119  stays          full
  C         530       980       80  stays          bags on west>east
  D         530       980       80  stays          bags on east>west
