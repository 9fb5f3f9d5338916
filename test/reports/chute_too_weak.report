No layout works.

Without power, trusting 50% of the friction
  No loading runs backward.
  No loading runs forward.

Lightest counterweight for each layout
  Drive at  Take-up at  Plates  Mass kg  Peak N  Governing case
  foot      top           none        -       -  needs 196 plates for grip at foot, starting, full
                                                 but over 65 plates is too much for strength at foot, starting, full

Motor power, the most under any loading
  Drive  Running kW  Starting kW  Holding back kW  Braking force N
  main         2.53         2.92             0.00                0

Load cases, with the force in N that the drives give together
  Case  Running  Starting  Braking  Without power  Loading
  A         764       879      649  stays          empty
  B        2021      2336     1706  stays          full
