# belt

Follows the tension around a conveyor's closed loop, and finds where to put the drives and the
counterweight so that the belt doesn't slip, sag or break under any loading, whether it is running,
starting or braking, and so that it doesn't slide over its brake once it has stopped. One
counterweight can be sized for cold, wet and warm mornings together.

    stet release -o out/belt
    out/belt examples/terminal.belt
    out/belt examples/terminal.belt --tensions
    out/belt examples/mornings.belt

The report begins like this:

    Best layout
      Drive main      at head
      Take-up         at low
      Counterweight   32 plates, 860.0 kg with the carriage
      Governing case  sag before dip, braking, bags on tail>foot and bridge>dip
      At most         43 plates, for strength at head, starting, bags on tail>brow and dip>head

    Without power, trusting 50% of the friction
      WARNING: the belt runs backward. It takes a backstop or brake of 3303 N to hold it.
        Worst loading: bags on foot>bridge and dip>head

With two or more drives, the plates only hold a stopped belt if every drive has its own brake or
backstop. So each warning then has one more line, such as `Each drive needs its own: 1478 N for one,
1478 N for two`. The drives are in the order of their lines, and each force is that drive's share of
the warning's printed force, rounded up to a whole newton.

The report goes on to the lightest counterweight for every layout, motor power, pulley loads, and the
load cases: empty, full, climbs only, descents only, and those that turned out worst. `--tensions` adds
each case's tension at each point of the best layout, if one works. The best layout has the fewest
plates, and then the lowest peak tension. Peaks within 0.001 N tie, and layouts that tie keep the
order of the `at` lists, the take-up's first.

It exits with 0 if a layout works (even with a warning), 1 if none does, 2 for bad input and 3 if
the report couldn't be written. A FILE of `-` is standard input.

## Describing a belt

    belt speed=2m/s mass=10kg/m strength=20kN start=4s brake=2s friction=0.05 rollers=5kg/m spacing=1m
    pulley tail wrap=180deg drag=100N mass=40kg
    pulley head wrap=180deg drag=100N mass=40kg
    run tail head length=25m rise=7m bags=40kg/m
    run head tail length=25m rise=-7m spacing=2m    # the way back
    drive main at=head,tail grip=0.35 efficiency=80%
    takeup at=tail,head plate=20kg carriage=30kg

Lines can be in any order. Each number is written with the unit that's shown, and with no space.
The runs go in the direction of travel, and have to form one loop whose rises add up to 0. A point
that has no `pulley` line is just a change of slope. A line ends with LF or CRLF, and a carriage
return anywhere but at the end of a line is bad input, even in a comment.

A run that's more than twice as long as all of the others together is bad input, and exactly twice
is accepted. **This is the only check of the lengths against each other, and it won't catch most
slips,** so check them yourself.

| Line | Setting | Meaning | Default |
|-|-|-|-|
| `belt`, exactly one | `speed` m/s, `mass` kg/m | The belt's own | |
| | `strength` kN | The highest tension allowed, after your safety factor | |
| | `start` s, `brake` s | The time to reach full speed, and to stop | |
| | `sag` % | The most sag, as a share of the rollers' spacing | 2% |
| | `hold` % | How much of the friction is trusted without power | 50% |
| `run FROM TO` | `length` m | Along the belt | |
| | `rise` m | Negative for a descent | 0m |
| | `bags` kg/m | The heaviest load | 0kg/m |
| | `friction` | About 0.03 on rollers, and 0.3 on a slider bed | the belt line's |
| | `rollers` kg/m | Their turning mass | the belt line's, but 0kg/m on a slider bed |
| | `spacing` m | Between rollers, or 0m for a slider bed | the belt line's |
| `pulley NAME` | `wrap` deg | How far the belt goes around it | |
| | `drag` N, `mass` kg | Its resistance and turning mass, at the rim | 0N, 0kg |
| `drive NAME`, one or more | `at` | The pulleys that it could go on | |
| | `grip` | The friction between the belt and the pulley | |
| | `efficiency` % | From the motor's shaft to the rim | |
| | `share` | Its part of the driving and braking, as a whole number | 1 |
| `takeup`, exactly one | `at` | The pulleys that the counterweight could hang on | |
| | `plate` kg | One plate | |
| | `carriage` kg | All that hangs there with no plates | 0kg |
| | `spare` | Plates to hang on top of the fewest, as a whole number from 0 to 100 | 0 |
| `condition NAME`, any number | `friction` % | Scales every run's friction and every pulley's drag | 100% |
| | `grip` % | Scales every drive's grip | 100% |

A run whose spacing is 0m, its own or the belt line's, has no rollers unless its own line gives them.
It doesn't need `rollers` on either line.

Every combination of the `at` lists is tried, as long as no pulley has two jobs. The report
lists them all, so four drives and a take-up that could each go on any of 20 pulleys take about a
minute and 2.5 GB. Each condition adds about as much time again.

## Spare plates

The lightest counterweight leaves nothing in hand. To hang a few more plates, ask for them:

    takeup at=high,low,tail plate=25kg carriage=60kg spare=2

If a layout works, "Best layout" then tells the fitter what to hang:

      Counterweight   32 plates, 860.0 kg with the carriage
      To hang         34 plates, 910.0 kg with the carriage (2 spare)

Pulley loads and the `--tensions` tables are for the plates to hang. The rest of the report still
describes the lightest counterweight, including the peaks and the choice of the best layout.

You're never told to hang more than "At most", since that would exceed the moving belt's strength. If
the spares don't all fit, you get those that do, which may be 0. The layout stays the same, even if
another has room for them all, and the exit code is still 0. With `spare=20`, the example says:

      To hang         43 plates, 1135.0 kg with the carriage (11 spare)
                      but not the 20 spare that you asked for, which is too much for strength

Only grip is checked at rest, with spares too. **A stopped belt can be tighter than `strength`, and
load its pulleys more than is printed.**

## Conditions

Nobody changes plates with the weather, so a layout only works with a number of plates if it passes
every check in every condition. examples/mornings.belt is the first example with three more lines:

    condition cold friction=115%
    condition wet  grip=90%
    condition warm friction=70%

The belt as it's described counts too, as the condition `usual`, which comes first. It got 32 plates
by itself, and now gets 38. Each case ends with its condition:

    Best layout
      Drive main      at head
      Take-up         at low
      Counterweight   38 plates, 1010.0 kg with the carriage
      Governing case  grip at head, starting, bags on tail>brow and dip>head (wet)
      At most         40 plates, for strength at head, starting, bags on tail>brow and dip>head (cold)

A section after the list of layouts shows which mornings slip and which sag, even if no layout
works. Each column ignores the other two checks, and strength allows `none` if the bare carriage is
too heavy.

    Plates for each condition alone, in the first layout
      Condition  Grip needs  Sag needs  Strength allows
      usual              31         32               43
      cold               33         30               40
      wet                38         32               43
      warm               34         38               49

- A percentage is from 1% to 1000%. It's bad input to name a condition `usual`, to repeat a name, or
  to scale a friction, a drag or a grip out of its own range.
- Peak tension, motor power, pulley loads and each warning's force are the most in any condition,
  with the shared plates. A direction is warned of if any condition slides that way.
- The case that asks for the most pull, or allows the least, is named. Of conditions that tie to
  within 0.001 N, that's the first, but a moving case goes before a stopped one whatever their
  conditions. If tied conditions lie on either side of a whole plate, the one that sets the plates
  is named.
- The load cases are chosen once. Their table is printed for each condition, and so are the tables
  of `--tensions`.

## The model

- Across a run, tension rises by friction, lift and mass times acceleration. The drives take the
  total back out by their shares. The counterweight is held up by the take-up's two strands.
- **Grip:** the tight side is at most e^(grip × wrap) times the slack side, whichever side is tight.
- **Sag:** tension is at least weight × spacing / (8 × sag). The weight always includes the run's
  bags, since one bag is enough to load the span between two rollers. So a sag case has that one bag
  even if its loading is called empty.
- Sag and strength may be missed by 0.01 N, the weight of a gram, so that rounding can't fail a belt
  that's exactly at its limit.
- The belt doesn't stretch, and starts and stops at a steady rate. Shock waves, emergency stops and
  the counterweight's own inertia aren't covered.
- **A stopped belt** has to grip, in each layout and condition, against a slide in each direction
  that some loading would run it if that layout's drive pulleys had no drag, and no other. That drag
  only holds the belt through the drive's grip, so a belt with no warning can need plates for this.
  The drives hold the total by their shares, each with its own brake or backstop if there's a
  warning. In the check itself every friction, including all of the pulleys' drag, is scaled for the
  condition, is cut to the `hold` share and acts against the slide.
  Every loading counts, even one that wouldn't move the belt. The case is named as in `grip at foot,
  stopped, full` against a backward slide, and `grip at foot holding back, stopped, full` against a
  forward one. If a moving case asks for exactly as much, the moving one is named.
- **Only grip is checked at rest.** A stopped belt may droop, and its tension isn't compared with
  `strength`, so your safety factor has to cover it. "At most", peak tension, motor power, pulley
  loads, the load cases' forces and the `--tensions` tables cover just running, starting and
  braking, with the plates that were found.
- **A moving belt has just the friction that you give.** Less friction can need more plates, as on a
  descent or while braking, so give your lowest estimate and your highest as conditions.

## What's proved, and what's only tested

Of the description, it's proved that:

- It's only accepted if it has exactly one `takeup` line, and each carriage return ends a line.
- The conveyor that's read from it is one closed loop whose rises add up to 0, with as many runs as
  there are `run` lines. Every place for a drive or the take-up is a pulley on that loop.
- None of its runs is more than twice as long as all of the others together.
- Its first condition is `usual`, and it has one more for each `condition` line.

The forces on each run and pulley, the limits for grip, sag and strength, and the counterweight's
pull are then worked out in floating point for each condition. They're rounded to a micronewton (for
grip, down to a millionth), and the limits for sag and strength include the 0.01 N. From those
numbers, it's proved that:

- Every layout that the `at` lists allow is tried, and no other. The lists are only refused at this
  stage if they allow none.
- Each layout is checked with its own numbers: the forces in the order of travel, every run's sag,
  and each drive's grip and share at the pulley that it has in that layout.
- The tension comes back to where it began after one trip around the loop.
- With the plates that are found for a layout, the belt doesn't slip, sag or exceed its strength
  while running, starting or braking. That holds in every condition, with each run anywhere from
  empty to full, and partway along a run too.
- With those plates, the stopped belt grips at every drive under any loading. That holds in every
  condition, for each direction in which the belt would run without power in that condition if the
  layout's drive pulleys had no drag. Those include every direction that the condition is warned of.
- No fewer plates would do. With fewer, the belt really fails at the governing case's pulley or run,
  with that case's motion (or at rest), loading and condition.
- The plates to hang in the best layout pass the same checks, moving and stopped. They are the fewest
  plus the spares that were asked for, and a spare is only left off if it would fail a check.
- The pulley loads and the tables of tensions start from the pull of the plates to hang.
- A layout is ruled out only if no number of plates would do.
- If any layout works, the one that's ranked first does, and none works with fewer plates. Those
  that work are ranked by their plates, and then by the peak tension that was worked out for them,
  to within 0.001 N.
- If any loading would make the belt run without power in any condition, the report has the warning
  for that direction. If none would, no warning is found.
- The force that's found for a warning is at least the push of every such loading. The worst loading
  that's found pushes to within 0.001 N of it.
- Whatever force is shared among the drives' brakes, each gets its share, rounded up to a newton.
- The report is made from the conveyor that was read and from its own layouts. Once it's written,
  the exit code is 0 if one of them works and 1 if none does.

The proofs stop there. These are only tested:

- Reading each name, setting and `at` list, and accepting a good description.
- The formulas that give the numbers above, including which way is backward, how much a drive
  pulley's drag holds, and that a plate's pull uses the wrap of the take-up's own pulley.
- Scaling the numbers for a condition, and refusing a bad one. So it's only tested that a condition
  gets the same plates as it would if it were written out as a description of its own.
- That the forces in a warning cover what each drive has to hold at rest.
- Which check a case names: grip, sag or strength, and which end of the run or which way it slips.
- The figures for peak tension, motor power, pulley loads, the load cases, the tables of tensions and
  the plates for each condition alone.
- The order of layouts, cases or conditions that tie.
- That spares change nothing else in the report.
- The report's text, apart from the warnings being in it. So it's only tested that the places,
  plates, forces and cases that are printed are the ones that were found, including the plates to hang.

The tests use examples that were worked by hand, and a slow model of a small conveyor, which varies
every number, has up to two condition lines and tries each half of each run empty and full. They
read the printed report back, and compare its figures and cases with the model's. Other belts are
built to sit exactly at a limit, or just past it. Nothing has been compared with a real conveyor.

It isn't proved that the command always reaches an answer. Its arithmetic is checked for overflow as
it runs, so it would stop and not give a wrong answer, and it's tested at the ends of every range.
