No layout works.

Without power, trusting 50% of the friction
  No loading runs backward.
  No loading runs forward.

Lightest counterweight for each layout
  Drive at  Take-up at  Plates  Mass kg  Peak N  Governing case
  head      tail          none        -       -  needs 0 plates for grip at head, starting, full (seized)
                                                 but the bare carriage is too much for strength at head, starting, full (seized)

Plates for each condition alone, in the first layout
  Condition  Grip needs  Sag needs  Strength allows
  usual               0          0               24
  seized              0          0             none

Motor power, the most under any loading
  Drive  Running kW  Starting kW  Holding back kW  Braking force N
  main         3.68         4.05             0.00                0

Load cases, with the force in N that the drives give together (usual)
  Case  Running  Starting  Braking  Without power  Loading
  A         294       414      174  stays          empty
  B         735      1035      435  stays          full

Load cases, with the force in N that the drives give together (seized)
  Case  Running  Starting  Braking  Without power  Loading
  A        1177      1297     1057  stays          empty
  B        2942      3242     2642  stays          full
