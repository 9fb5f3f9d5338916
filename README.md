# belt

Follows the tension around a conveyor's closed loop, and finds where to put the drives and the
counterweight so that the belt doesn't slip, sag or break under any loading, whether it is running,
starting or braking.

    stet release -o out/belt
    out/belt examples/terminal.belt
    out/belt examples/terminal.belt --tensions

The report begins like this:

    Best layout
      Drive main      at head
      Take-up         at low
      Counterweight   32 plates, 860.0 kg with the carriage
      Governing case  sag before dip, braking, bags on tail>foot and bridge>dip
      At most         43 plates, for strength at head, starting, bags on tail>brow and dip>head

    Without power, trusting 50% of the friction
      WARNING: the belt runs backward. It takes a backstop or brake of 3303 N to hold it.
        Worst loading: bags on foot>bridge and dip>head

It goes on to the lightest counterweight for every layout, motor power, pulley loads, and the load
cases: empty, full, climbs only, descents only, and those that turned out worst. `--tensions` adds
each case's tension at each point of the best layout, if one works. The best layout has the fewest
plates, and then the lowest peak tension.

It exits with 0 if a layout works (even with a warning), 1 if none does, 2 for bad input and 3 if
the report couldn't be written. A FILE of `-` is standard input.

## Describing a belt

    belt speed=2m/s mass=10kg/m strength=20kN start=4s brake=2s friction=0.05 rollers=5kg/m spacing=1m
    pulley tail wrap=180deg drag=100N mass=40kg
    pulley head wrap=180deg drag=100N mass=40kg
    run tail head length=25m rise=7m bags=40kg/m
    run head tail length=25m rise=-7m spacing=2m    # the way back
    drive main at=head,tail grip=0.35 efficiency=80%
    takeup at=tail,head plate=20kg carriage=30kg

Lines can be in any order. Each number is written with the unit that's shown, and with no space.
The runs go in the direction of travel, and have to form one loop whose rises add up to 0. A point
that has no `pulley` line is just a change of slope.

| Line | Setting | Meaning | Default |
|-|-|-|-|
| `belt`, exactly one | `speed` m/s, `mass` kg/m | The belt's own | |
| | `strength` kN | The highest tension allowed, after your safety factor | |
| | `start` s, `brake` s | The time to reach full speed, and to stop | |
| | `sag` % | The most sag, as a share of the rollers' spacing | 2% |
| | `hold` % | How much of the friction is trusted without power | 50% |
| `run FROM TO` | `length` m | Along the belt | |
| | `rise` m | Negative for a descent | 0m |
| | `bags` kg/m | The heaviest load | 0kg/m |
| | `friction` | About 0.03 on rollers, and 0.3 on a slider bed | the belt line's |
| | `rollers` kg/m | Their turning mass | the belt line's |
| | `spacing` m | Between rollers, or 0m for a slider bed | the belt line's |
| `pulley NAME` | `wrap` deg | How far the belt goes around it | |
| | `drag` N, `mass` kg | Its resistance and turning mass, at the rim | 0N, 0kg |
| `drive NAME`, one or more | `at` | The pulleys that it could go on | |
| | `grip` | The friction between the belt and the pulley | |
| | `efficiency` % | From the motor's shaft to the rim | |
| | `share` | Its part of the driving and braking, as a whole number | 1 |
| `takeup`, exactly one | `at` | The pulleys that the counterweight could hang on | |
| | `plate` kg | One plate | |
| | `carriage` kg | All that hangs there with no plates | 0kg |

Every combination of the `at` lists is tried, as long as no pulley has two jobs.

## The model

- Across a run, tension rises by friction, lift and mass times acceleration. The drives take the
  total back out by their shares. The counterweight is held up by the take-up's two strands.
- **Grip:** the tight side is at most e^(grip × wrap) times the slack side, whichever side is tight.
- **Sag:** tension is at least weight × spacing / (8 × sag). The weight always includes the run's
  bags, since one bag is enough to load the span between two rollers.
- The belt doesn't stretch, and starts and stops at a steady rate. Shock waves, emergency stops, a
  belt held still by its brake, and the counterweight's own inertia aren't covered.

## What's proved, and what's only tested

Each part's drag, and each limit for grip, sag and strength, is first worked out in floating point,
and rounded to a micronewton (for grip, down to a millionth). From those numbers, it's proved that:

- The tension comes back to where it began after one trip around the loop.
- With the plates that are given, grip, sag and strength hold at both ends of every run and pulley,
  in every motion, with each run anywhere from empty to full.
- No fewer plates would do, and the governing case and loading really fail with fewer.
- A layout is ruled out only if no number of plates would do.
- Of the layouts that were tried, none that works has fewer plates than the one that's ranked first.
- If any loading would move the belt without power, the search finds the worst such loading, and
  otherwise it finds none.

It's also proved that runs are only accepted if they form one closed loop whose rises add up to 0,
and a description only if it has exactly one `takeup` line.

The rest is only tested: reading the description and accepting a good one, the formulas that give
those numbers and putting them in order for a layout, trying every layout, tension partway along a
run, motor power, pulley loads, and the report's text. The tests use examples that were worked by
hand, and a slow model that tries every loading of a small conveyor.
