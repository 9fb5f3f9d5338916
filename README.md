# belt

`belt` is a command for the engineer who looks after a conveyor, such as an airport's baggage belt.
You describe the conveyor in a text file. The command tells you where to put the drives and the
counterweight, and how many plates to hang, so that the belt doesn't slip, sag or break while it
runs, starts or brakes, wherever the bags are. You're warned if the stopped belt needs a brake or a
backstop, and the plates are enough to keep it from sliding over its drives.

The search for the plates is proved to be right for the forces that it's given. Reading your file,
the formulas for those forces and printing the report are mostly just tested, and nothing has been
compared with a real conveyor. The last section has the details.

## A first belt

This description is in examples/hump.belt:

    # Bags go up to a brow and down to the head. The belt comes back empty underneath.
    belt speed=1m/s mass=6kg/m strength=12kN start=3s brake=2s friction=0.04 rollers=4kg/m spacing=0.6m
    pulley tail wrap=180deg
    pulley head wrap=180deg
    run tail brow length=18m rise=3m bags=30kg/m
    run brow head length=12m rise=-1m bags=30kg/m
    run head tail length=30m rise=-2m spacing=1.5m
    drive main at=head,tail grip=0.35 efficiency=80%
    takeup at=tail,head plate=10kg

Each `run` is a stretch of belt between two points that you name, and together the runs make a loop.
The `drive` is the motor, and the `takeup` is the pulley that the counterweight hangs on. Here each
of them could go at either end.

From the top of this project, build the command and then give it the file:

    stet release -o out/belt
    out/belt examples/hump.belt

The second line prints this report:

    Best layout
      Drive main      at head
      Take-up         at tail
      Counterweight   33 plates, 330.0 kg with the carriage
      Governing case  sag before head, braking, bags on brow>head
      At most         211 plates, for strength at head, starting, bags on tail>brow

    Without power, trusting 50% of the friction
      WARNING: the belt runs backward. It takes a backstop or brake of 661 N to hold it.
        Worst loading: bags on tail>brow
      WARNING: the belt runs forward. It takes a brake of 107 N to hold it.
        Worst loading: bags on brow>head

    Lightest counterweight for each layout
      Drive at  Take-up at  Plates  Mass kg  Peak N  Governing case
      head      tail            33    330.0    3224  sag before head, braking, bags on brow>head
      tail      head            60    600.0    3347  sag after tail, starting, bags on tail>brow

    Motor power, the most under any loading
      Drive  Running kW  Starting kW  Holding back kW  Braking force N
      main         1.66         2.13             0.00              399

    Pulley loads in the best layout, the most under any loading
      Pulley  Load N  Entering N  Leaving N  While
      tail      3236        1618       1618  running
      head      4742        3224       1518  starting

    Load cases, with the force in N that the drives give together
      Case  Running  Starting  Braking  Without power  Loading
      A         235       435      -65  stays          empty
      B        1172      1672      422  RUNS BACKWARD  full
      C        1326      1706      756  RUNS BACKWARD  bags on tail>brow
      D          81       401     -399  RUNS FORWARD   bags on brow>head

So the motor goes at the head, and 33 plates hang at the tail. The belt also needs a brake, because
some loadings would run it backward when the power is off, and others would run it forward.

## Reading the report

- A **layout** is one choice of a pulley for each drive and for the take-up. The report lists every
  layout that your `at` lists allow. The best one needs the fewest plates, and then has the lowest
  peak tension.
- A **loading** says where the bags are. It's `empty`, `full` or a list of stretches. For instance,
  `bags on tail>foot` means that the belt is full from the point `tail` to the point `foot`, in the
  direction of travel, and empty everywhere else. Each check is made under its own worst loading.
- The **governing case** is the one that asks for the most weight, so it's what would fail with a
  plate fewer. It names a check and its place, what the belt is doing, and the loading. With 32
  plates, the example would sag just before the head if it braked with bags only on the descent.
- **At most** gives the most plates that the moving belt's strength allows, and the case that would
  exceed it with one more.
- A **warning** means that some loading would run the belt by itself, and it rules no layout out.
  With two or more drives, the plates only hold a stopped belt if every drive has its own brake or
  backstop. So each warning then has one more line, such as `Each drive needs its own: 1478 N for
  one, 1478 N for two`, with the drives in the order of their lines.
- The **load cases** are a few loadings that illustrate the answer. They are empty, full, climbs only,
  descents only, and those that turned out worst. Add `--tensions` to the command to see each one's
  tension at each point of the best layout, if one works.

The command exits with 0 if a layout works, even with a warning, and with 1 if none does. It exits
with 2 for bad input, and with 3 if the report couldn't be written. To read the description from
standard input, give `-` in place of a file.

## Describing a belt

Lines can be in any order, and `#` begins a comment. Each number is written with the unit that's
shown in the table, and with no space. The runs go in the direction of travel, and have to form one
loop whose rises add up to 0. A point that has no `pulley` line is just a change of slope. A line ends
with LF or CRLF, and a carriage return anywhere but at the end of a line is bad input, even in a
comment. There's a longer description in examples/terminal.belt.

A run that's more than twice as long as all of the others together is bad input, and exactly twice
is accepted. **This is the only check of the lengths against each other, and it won't catch most
slips,** so check them yourself.

| Line | Setting | Meaning | Default |
|-|-|-|-|
| `belt`, exactly one | `speed` m/s, `mass` kg/m | The belt's own | |
| | `strength` kN | The highest tension allowed, after your safety factor | |
| | `start` s, `brake` s | The time to reach full speed, and to stop | |
| | `sag` % | The most sag, as a share of the rollers' spacing | 2% |
| | `hold` % | How much of the friction is trusted without power | 50% |
| `run FROM TO` | `length` m | Along the belt | |
| | `rise` m | Negative for a descent | 0m |
| | `bags` kg/m | The heaviest load | 0kg/m |
| | `friction` | About 0.03 on rollers, and 0.3 on a slider bed | the belt line's |
| | `rollers` kg/m | Their turning mass | the belt line's, but 0kg/m on a slider bed |
| | `spacing` m | Between rollers, or 0m for a slider bed | the belt line's |
| `pulley NAME` | `wrap` deg | How far the belt goes around it | |
| | `drag` N, `mass` kg | Its resistance and turning mass, at the rim | 0N, 0kg |
| `drive NAME`, one or more | `at` | The pulleys that it could go on | |
| | `grip` | The friction between the belt and the pulley | |
| | `efficiency` % | From the motor's shaft to the rim | |
| | `share` | Its part of the driving and braking, as a whole number | 1 |
| `takeup`, exactly one | `at` | The pulleys that the counterweight could hang on | |
| | `plate` kg | One plate | |
| | `carriage` kg | All that hangs there with no plates | 0kg |
| | `spare` | Plates to hang on top of the fewest, as a whole number from 0 to 100 | 0 |
| `condition NAME`, any number | `friction` % | Scales every run's friction and every pulley's drag | 100% |
| | `grip` % | Scales every drive's grip | 100% |

A run whose spacing is 0m, its own or the belt line's, has no rollers unless its own line gives them.
It doesn't need `rollers` on either line.

Every combination of the `at` lists is tried, as long as no pulley has two jobs. The report
lists them all, so four drives and a take-up that could each go on any of 20 pulleys take about a
minute and 2.5 GB. Each condition adds about as much time again.

## Spare plates

The lightest counterweight leaves nothing in hand. To hang a few more plates, ask for them, as on
this line for examples/terminal.belt:

    takeup at=high,low,tail plate=25kg carriage=60kg spare=2

If a layout works, "Best layout" then tells the fitter what to hang:

      Counterweight   32 plates, 860.0 kg with the carriage
      To hang         34 plates, 910.0 kg with the carriage (2 spare)

Pulley loads and the `--tensions` tables are for the plates to hang. The rest of the report still
describes the lightest counterweight, including the peaks and the choice of the best layout.

You're never told to hang more than "At most", since that would exceed the moving belt's strength. If
the spares don't all fit, you get those that do, which may be 0. The layout stays the same, even if
another has room for them all, and the exit code is still 0. With `spare=20`, that belt gets:

      To hang         43 plates, 1135.0 kg with the carriage (11 spare)
                      but not the 20 spare that you asked for, which is too much for strength

Only grip is checked at rest, with spares too. **A stopped belt can be tighter than `strength`, and
load its pulleys more than is printed.**

## Conditions

Nobody changes plates with the weather, so a layout only works with a number of plates if it passes
every check in every condition. For instance, examples/mornings.belt is examples/terminal.belt with
three more lines:

    condition cold friction=115%
    condition wet  grip=90%
    condition warm friction=70%

The belt as it's described counts too, as the condition `usual`, which comes first. It got 32 plates
by itself, and now gets 38. Each case ends with its condition:

    Best layout
      Drive main      at head
      Take-up         at low
      Counterweight   38 plates, 1010.0 kg with the carriage
      Governing case  grip at head, starting, bags on tail>brow and dip>head (wet)
      At most         40 plates, for strength at head, starting, bags on tail>brow and dip>head (cold)

A section after the list of layouts shows which mornings slip and which sag, even if no layout
works. Each column ignores the other two checks, and strength allows `none` if the bare carriage is
too heavy.

    Plates for each condition alone, in the first layout
      Condition  Grip needs  Sag needs  Strength allows
      usual              31         32               43
      cold               33         30               40
      wet                38         32               43
      warm               34         38               49

- A percentage is from 1% to 1000%. It's bad input to name a condition `usual`, to repeat a name, or
  to scale a friction, a drag or a grip out of its own range.
- Peak tension, motor power, pulley loads and each warning's force are the most in any condition,
  with the shared plates. A direction is warned of if any condition slides that way.
- The case that's named is the one that asks for the most weight, or allows the least, in any
  condition.
- The load cases are chosen once. Their table is printed for each condition, and so are the tables
  of `--tensions`.

## The model

- Across a run, tension rises by friction, lift and mass times acceleration. The drives take the
  total back out by their shares. The counterweight is held up by the take-up's two strands, and the
  mean of their tensions is called its *pull*.
- **Grip:** the tight side is at most e^(grip × wrap) times the slack side, whichever side is tight.
- **Sag:** tension is at least weight × spacing / (8 × sag). The weight always includes the run's
  bags, since one bag is enough to load the span between two rollers. So a sag case has that one bag
  even if its loading is called empty.
- The belt doesn't stretch, and starts and stops at a steady rate. Shock waves, emergency stops and
  the counterweight's own inertia aren't covered.
- **A stopped belt has to grip its drives** in each direction that some loading would run it if the
  drive pulleys had no drag, and in no other. That's decided for each layout and each condition. A
  drive pulley's drag only holds the belt through its grip, so a belt with no warning can still need
  plates for this.
- In that check, the drives hold the total by their shares, each with its own brake or backstop if
  there's a warning. Every friction, including all of the pulleys' drag, is scaled for the condition,
  is cut to the `hold` share and acts against the slide. Every loading counts, even one that wouldn't
  move the belt. The case is named as in `grip at foot, stopped, full` against a backward slide, and
  `grip at foot holding back, stopped, full` against a forward one.
- **Only grip is checked at rest.** A stopped belt may droop, and its tension isn't compared with
  `strength`, so your safety factor has to cover it. "At most", peak tension, motor power, pulley
  loads, the load cases' forces and the `--tensions` tables cover just running, starting and
  braking, with the plates that were found.
- **A moving belt has just the friction that you give.** Less friction can need more plates, as on a
  descent or while braking, so give your lowest estimate and your highest as conditions.

## Ties and rounding

- Sag and strength may be missed by 0.01 N, the weight of a gram, so that rounding can't fail a belt
  that's exactly at its limit.
- Peaks that are within 0.001 N tie. Layouts that tie on plates and on their peak keep the order of
  the `at` lists, the take-up's first.
- Of conditions whose cases tie to within 0.001 N, the first is named. But a moving case goes before a
  stopped one that it ties with, whatever their conditions. If tied conditions lie on either side of a
  whole plate, the one that sets the plates is named.
- With several drives, each one's force in a warning is its share of the warning's printed force,
  rounded up to a whole newton.

## What's proved, and what's only tested

A rule that's proved has been checked by the compiler for every possible input. One that's only
tested has been tried on many inputs, but not on all.

Of the description, it's proved that:

- It's only accepted if it has exactly one `takeup` line, and each carriage return ends a line.
- The conveyor that's read from it is one closed loop whose rises add up to 0, with as many runs as
  there are `run` lines. Every place for a drive or the take-up is a pulley on that loop.
- None of its runs is more than twice as long as all of the others together.
- Its first condition is `usual`, and it has one more for each `condition` line.

The forces on each run and pulley, the limits for grip, sag and strength, and the counterweight's
pull are then worked out in floating point for each condition. They're rounded to a micronewton (for
grip, down to a millionth), and the limits for sag and strength include the 0.01 N. From those
numbers, it's proved that:

- Every layout that the `at` lists allow is tried, and no other. The lists are only refused at this
  stage if they allow none.
- Each layout is checked with its own numbers: the forces in the order of travel, every run's sag,
  and each drive's grip and share at the pulley that it has in that layout.
- The tension comes back to where it began after one trip around the loop.
- With the plates that are found for a layout, the belt doesn't slip, sag or exceed its strength
  while running, starting or braking. That holds in every condition, with each run anywhere from
  empty to full, and partway along a run too.
- With those plates, the stopped belt grips at every drive under any loading. That holds in every
  condition, for each direction in which the belt would run without power in that condition if the
  layout's drive pulleys had no drag. Those include every direction that the condition is warned of.
- No fewer plates would do. With fewer, the belt really fails at the governing case's pulley or run,
  with that case's motion (or at rest), loading and condition.
- The plates to hang in the best layout pass the same checks, moving and stopped. They are the fewest
  plus the spares that were asked for, and a spare is only left off if it would fail a check.
- The pulley loads and the tables of tensions start from the pull of the plates to hang.
- A layout is ruled out only if no number of plates would do.
- If any layout works, the one that's ranked first does, and none works with fewer plates. Those
  that work are ranked by their plates, and then by the peak tension that was worked out for them,
  to within 0.001 N.
- If any loading would make the belt run without power in any condition, the report has the warning
  for that direction. If none would, no warning is found.
- The force that's found for a warning is at least the push of every such loading. The worst loading
  that's found pushes to within 0.001 N of it.
- Whatever force is shared among the drives' brakes, each gets its share, rounded up to a newton.
- The report is made from the conveyor that was read and from its own layouts. Once it's written,
  the exit code is 0 if one of them works and 1 if none does.

The proofs stop there. These are only tested:

- Reading each name, setting and `at` list, and accepting a good description.
- The formulas that give the numbers above, including which way is backward, how much a drive
  pulley's drag holds, and that a plate's pull uses the wrap of the take-up's own pulley.
- Scaling the numbers for a condition, and refusing a bad one. So it's only tested that a condition
  gets the same plates as it would if it were written out as a description of its own.
- That the forces in a warning cover what each drive has to hold at rest.
- Which check a case names: grip, sag or strength, and which end of the run or which way it slips.
- The figures for peak tension, motor power, pulley loads, the load cases, the tables of tensions and
  the plates for each condition alone.
- The order of layouts, cases or conditions that tie.
- That spares change nothing else in the report.
- The report's text, apart from the warnings being in it. So it's only tested that the places,
  plates, forces and cases that are printed are the ones that were found, including the plates to
  hang.

The tests use examples that were worked by hand, and a slow model of a small conveyor, which varies
every number, has up to two condition lines and tries each half of each run empty and full. They
read the printed report back, and compare its figures and cases with the model's. Other belts are
built to sit exactly at a limit, or just past it. Nothing has been compared with a real conveyor.

It isn't proved that the command always reaches an answer. Its arithmetic is checked for overflow as
it runs, so it would stop and not give a wrong answer, and it's tested at the ends of every range.
