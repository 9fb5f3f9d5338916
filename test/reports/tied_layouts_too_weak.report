No layout works.

Without power, trusting 50% of the friction
  No loading runs backward.
  No loading runs forward.

Lightest counterweight for each layout
  Drive at  Take-up at  Plates  Mass kg  Peak N  Governing case
  west      east          none        -       -  needs 33 plates for sag after west, starting, bags on west>east
                                                 but over 23 plates is too much for strength at west, starting, bags on east>west
  east      west          none        -       -  needs 33 plates for sag after east, starting, bags on east>west
                                                 but over 23 plates is too much for strength at east, starting, bags on west>east

Motor power, the most under any loading
  Drive  Running kW  Starting kW  Holding back kW  Braking force N
  main         0.99         1.84             0.00                0

Load cases, with the force in N that the drives give together
  Case  Running  Starting  Braking  Without power  Loading
  A         265       490       40  stays          empty
  B         794      1469      119  stays          full
  C         530       980       80  stays          bags on west>east
  D         530       980       80  stays          bags on east>west
