# Reviews

## 2027-01-09, after spare plates

### What was tried
- 12,000 random belts against a brute-force model written for this review, with up to three drives,
  two condition lines and 100 spares. It checked the plates, ranking, named cases, warnings, motor
  power, pulley loads, load cases, tension tables and exit code. There was no difference.
- 8,000 belts with numbers at or near the ends of their ranges. There was no panic.
- 37 ways to write `spare`, odd names, wrong units, line ends and encodings, a description given
  twice, two loops, a file cut at each byte, a link, a folder, and the report piped back in.
- Four drives and a take-up on 20 pulleys, with `spare=100`: 34 s and 2.5 GB, within what README.md says.
- 200,000 simple slopes, checked at rest in the directions that they aren't warned of. That found
  the bug below.

### Bug: a stopped belt slides over its drive, and the report says that nothing moves

    belt speed=0.5m/s mass=3kg/m strength=20kN start=2s brake=2s
    pulley top wrap=180deg
    pulley foot wrap=180deg drag=300N
    run top foot length=4m rise=-1m bags=30kg/m friction=0.25 rollers=0kg/m spacing=0m
    run foot top length=4m rise=1m friction=0.03 rollers=3kg/m spacing=0.5m
    drive main at=foot grip=0.25 efficiency=80%
    takeup at=top plate=10kg

**What it did:** 3 plates, "No loading runs forward.", the full belt "stays", and exit code 0.

**The right answer:** 6 plates, or at the least a warning that the full belt slides forward. Rule 8
in NOTES.md says that the stopped belt doesn't slide over any drive, however the bags lie.

Stopped and full, the bags push forward with 294 N, and the runs' trusted friction holds 160 N. The
drive has to hold the other 134 N through its grip, whether a brake or its own drag keeps it from
turning. Its grip allows a ratio of 2.19. By README.md's model of a stopped belt, its tensions are:

| Plates | Entering N | Leaving N | Grips |
|-|-|-|-|
| 3 | -20, so slack | 114 | no |
| 5 | 78 | 212 | no |
| 6 | 127 | 261 | yes |

The program agrees if `drag` is 267N or 0N: it warns, and asks for 6 plates for `grip at foot
holding back, stopped, full`. At 269N it asks for 3, though the stopped belt's tensions are the same.

It's rare: 47 of the 200,000 slopes, all forward, and all with 200 N or more of drag on the drive's
pulley. Rule 9 and README.md allow no stopped check without a warning, so on this belt 6 plates
can't be given without one, unless the owner changes that rule.

### Known gaps, for the owner to decide
1. **Spares can take a stopped belt past its strength.** You settled that strength isn't checked at
   rest, but that was before spares, which may now go right up to "At most". This belt has 2942 N at
   rest with its lightest 7 plates. It's told to hang 17, with no remark on strength, and then has
   3923 N at rest, against a strength of 3000 N. The load on `top` is printed as 5377 N, "the most
   under any loading", and is 6323 N at rest. Should the spares and pulley loads allow for that?

       belt speed=1m/s mass=10kg/m strength=3kN start=5s brake=5s
       pulley top wrap=180deg
       pulley foot wrap=180deg
       run top foot length=25m rise=-7m bags=40kg/m friction=0.2 rollers=0kg/m spacing=0m
       run foot top length=25m rise=7m friction=0.03 rollers=3kg/m spacing=1m
       drive main at=top grip=0.35 efficiency=80%
       takeup at=foot plate=20kg spare=10

2. **A layout that has room for the spares isn't pointed out.** This is the open question in
   NOTES.md. examples/terminal.belt with `strength=14.8kN` and `spare=2` gets 1 spare with the take-up
   at `low`, and says so. At `tail` both would fit, but the report doesn't show that.

Three gaps that you've already settled were tried too, and behave as described. A stopped belt can go
slack (2 of 831 random belts that work). The example needs 37 plates and not 32 if its friction is
really 0.025. `condition wet grip=90%` after a U+2028 in a comment is ignored, which gives 32 and not 38.

## 2027-01-09, a second look

The code hasn't changed, so the bug and the gaps above still stand.

### What was tried
- 66,000 belts with round numbers, against a 60-digit model that tells an exact tie from a near one.
  About 16,000 had layouts that tie, and 10 of those were in the wrong order. That's the bug below.
- 800 belts with four to eight drives and up to four condition lines. The plates, ranking, peaks and
  warnings matched the model.
- The answers for 3,000 belts with extreme numbers. The plates only differed from the model's by the
  rounding that README.md describes, and only on stacks of over 4,700 plates.
- 9,800 of these belts again with their lines shuffled, and through the release build. No
  layout's plates, peak or rank changed.
- Exponents, signs and overlong numbers, odd options and file names, a slow pipe and closed streams.
- 400,000 runs with a pulley each took 7 s, and 200 drives with one place each took no time.

### Bug: of two layouts that tie, the wrong one is recommended

It's minor, since both layouts are safe and need the same plates.

    belt speed=1m/s mass=10kg/m strength=20kN start=4s brake=4s friction=0.03 rollers=5kg/m spacing=1m
    pulley east wrap=180deg
    pulley west wrap=180deg
    run east west length=30m bags=30kg/m
    run west mid length=15m bags=30kg/m
    run mid east length=15m bags=30kg/m
    drive main at=east,west grip=0.35 efficiency=80%
    takeup at=east,west plate=20kg

**What it did:** it put the take-up at `west` and the drive at `east`, whichever way round the
take-up's `at` list was written.

**The right answer:** the take-up at `east` and the drive at `west`. The loop's two halves are the
same, so both layouts need 33 plates and peak at exactly 3970.863825 N. NOTES.md says that "layouts
that tie on plates and peak tension keep the order of the `at` lists, the take-up's first". The
program gets it right if the two 15 m runs are written as one of 30 m. It ignored the list's order
for 31 of the 87 ways to split a half of 20, 30 or 40 m at a whole metre.

### Known gaps, for the owner to decide
Each is as README.md describes, but gives an unsafe answer with no remark.

1. **With two drives, one backstop isn't enough, but the report asks for one.** This belt gets 9
   plates and "It takes a backstop or brake of 2956 N to hold it." Fit that at `head`, and the full
   belt slides back over it: 4095 N against 1139 N is a ratio of 3.6, and the grip allows 3.0. One
   backstop needs 13 plates at `head`, or 14 at `mid`. Only "The model" in README.md says that the
   drives hold by their shares. Should the warning give a force for each drive?

       belt speed=1m/s mass=3kg/m strength=30kN start=5s brake=5s friction=0.03 rollers=3kg/m spacing=0.25m
       pulley tail wrap=180deg
       pulley head wrap=180deg
       pulley mid wrap=180deg
       run tail head length=25m rise=8m bags=40kg/m
       run head mid length=12.5m rise=-4m
       run mid tail length=12.5m rise=-4m
       drive one at=head grip=0.35 efficiency=80%
       drive two at=mid grip=0.35 efficiency=80%
       takeup at=tail plate=20kg

2. **A slider bed takes the belt line's rollers, which can hide a warning.** The climb here has
   `spacing=0m`, so it has no rollers. But it gets the default 8 kg/m of them, at the bed's friction,
   and the report says "No loading runs backward." With `rollers=0kg/m` on that run, it warns and asks
   for a backstop of 197 N. Should `spacing=0m` make the default for `rollers` 0?

       belt speed=1m/s mass=5kg/m strength=20kN start=3s brake=3s friction=0.03 rollers=8kg/m spacing=1m
       pulley foot wrap=180deg
       pulley top wrap=180deg
       run foot top length=20m rise=4m bags=35kg/m friction=0.3 spacing=0m
       run top foot length=20m rise=-4m rollers=3kg/m
       drive main at=top grip=0.35 efficiency=80%
       takeup at=foot plate=20kg

3. **A loop whose lengths can't meet gets an answer.** Only its names and rises have to close. This
   belt goes 25 m out and 250 m back, because a 0 was dropped. It gets 64 plates and 6.28 kW, where
   the real one needs 127 and 21.45 kW. Should rule 6 refuse a run that's far longer than all of the
   others together?

       belt speed=2m/s mass=10kg/m strength=30kN start=4s brake=2s friction=0.05 rollers=5kg/m spacing=1m
       pulley tail wrap=180deg
       pulley head wrap=180deg
       run tail head length=25m bags=40kg/m
       run head tail length=250m
       drive main at=head grip=0.35 efficiency=80%
       takeup at=tail plate=20kg

Two more that you've settled behave as described. A stopped loading that wouldn't move the belt set
the plates for 6 of 39,648 belts, all with two drives, and added up to 6. Trying every layout grows
fast: six drives and a take-up on 10 pulleys take 7 s and 0.9 GB, and ten drives and a take-up on 10
pulleys take 11 s and 8 GB before they're refused.

## 2027-01-09, what became of these

Both bugs above are fixed, and so are the three gaps of the second look. Each one's input is a test in
src/main.tests. The owner settled the two gaps about spares, which stay as README.md describes them.
