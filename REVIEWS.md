# Reviews

## 2027-01-09, after spare plates

### What was tried
- 12,000 random belts against a brute-force model written for this review, with up to three drives,
  two condition lines and 100 spares. It checked the plates, ranking, named cases, warnings, motor
  power, pulley loads, load cases, tension tables and exit code. There was no difference.
- 8,000 belts with numbers at or near the ends of their ranges. There was no panic.
- 37 ways to write `spare`, odd names, wrong units, line ends and encodings, a description given
  twice, two loops, a file cut at each byte, a link, a folder, and the report piped back in.
- Four drives and a take-up on 20 pulleys, with `spare=100`: 34 s and 2.5 GB, within what README.md says.
- 200,000 simple slopes, checked at rest in the directions that they aren't warned of. That found
  the bug below.

### Bug: a stopped belt slides over its drive, and the report says that nothing moves

    belt speed=0.5m/s mass=3kg/m strength=20kN start=2s brake=2s
    pulley top wrap=180deg
    pulley foot wrap=180deg drag=300N
    run top foot length=4m rise=-1m bags=30kg/m friction=0.25 rollers=0kg/m spacing=0m
    run foot top length=4m rise=1m friction=0.03 rollers=3kg/m spacing=0.5m
    drive main at=foot grip=0.25 efficiency=80%
    takeup at=top plate=10kg

**What it did:** 3 plates, "No loading runs forward.", the full belt "stays", and exit code 0.

**The right answer:** 6 plates, or at the least a warning that the full belt slides forward. Rule 8
in NOTES.md says that the stopped belt doesn't slide over any drive, however the bags lie.

Stopped and full, the bags push forward with 294 N, and the runs' trusted friction holds 160 N. The
drive has to hold the other 134 N through its grip, whether a brake or its own drag keeps it from
turning. Its grip allows a ratio of 2.19. By README.md's model of a stopped belt, its tensions are:

| Plates | Entering N | Leaving N | Grips |
|-|-|-|-|
| 3 | -20, so slack | 114 | no |
| 5 | 78 | 212 | no |
| 6 | 127 | 261 | yes |

The program agrees if `drag` is 267N or 0N: it warns, and asks for 6 plates for `grip at foot
holding back, stopped, full`. At 269N it asks for 3, though the stopped belt's tensions are the same.

It's rare: 47 of the 200,000 slopes, all forward, and all with 200 N or more of drag on the drive's
pulley. Rule 9 and README.md allow no stopped check without a warning, so on this belt 6 plates
can't be given without one, unless the owner changes that rule.

### Known gaps, for the owner to decide
1. **Spares can take a stopped belt past its strength.** You settled that strength isn't checked at
   rest, but that was before spares, which may now go right up to "At most". This belt has 2942 N at
   rest with its lightest 7 plates. It's told to hang 17, with no remark on strength, and then has
   3923 N at rest, against a strength of 3000 N. The load on `top` is printed as 5377 N, "the most
   under any loading", and is 6323 N at rest. Should the spares and pulley loads allow for that?

       belt speed=1m/s mass=10kg/m strength=3kN start=5s brake=5s
       pulley top wrap=180deg
       pulley foot wrap=180deg
       run top foot length=25m rise=-7m bags=40kg/m friction=0.2 rollers=0kg/m spacing=0m
       run foot top length=25m rise=7m friction=0.03 rollers=3kg/m spacing=1m
       drive main at=top grip=0.35 efficiency=80%
       takeup at=foot plate=20kg spare=10

2. **A layout that has room for the spares isn't pointed out.** This is the open question in
   NOTES.md. examples/terminal.belt with `strength=14.8kN` and `spare=2` gets 1 spare with the take-up
   at `low`, and says so. At `tail` both would fit, but the report doesn't show that.

Three gaps that you've already settled were tried too, and behave as described. A stopped belt can go
slack (2 of 831 random belts that work). The example needs 37 plates and not 32 if its friction is
really 0.025. `condition wet grip=90%` after a U+2028 in a comment is ignored, which gives 32 and not 38.
