# Notes

## Open questions
SPEC.md is a brief, so these were decided without the owner.

- **Which part loadings are awkward?** All of them are covered: each check is made under the
  loading that is worst for it, and not under a fixed list.
- **How much friction holds a belt that has no power?** Half of the running friction, as is usual
  when sizing a backstop, since friction is estimated high and here that is the unsafe side. So a
  belt near the line is flagged. A description can give another share.
- **Does a loading that runs backward rule out a design?** No. It is flagged, and the counterweight
  is still given, since the cure is a backstop and no counterweight changes it.
- **Is a belt that is held still by its brake a case?** No. SPEC.md's cases are taken to be steady
  running, steady starting and steady braking.

## Rules that must always hold
1. With the counterweight that I'm given, the belt doesn't slip, sag or exceed its strength, however
   the bags lie, whether it is running, starting or braking.
2. The counterweight is a whole number of plates, and one plate fewer wouldn't do.
3. I'm only told that a layout can't work if no number of plates would do.
4. No other place that I offered for the drives and the take-up needs fewer plates than the one
   that is recommended.
5. If any loading would run the belt backward without power, I'm warned.
6. I get no answer for a belt that isn't one closed loop with exactly one tensioning device.
7. The tension comes back to where it began after one trip around the loop.

## Other rules
- A number has at most 6 decimals, and a range that's far wider than any real belt needs. The
  message for one that's outside it gives the range. A grip is at most 1, and a wrap under 360deg.
- A belt that's exactly at a limit passes, and one whose friction exactly holds it isn't flagged.
- Zero plates is an answer, if the bare carriage is heavy enough.
- Where bags make no difference to a governing case, it names them only on the run that fails.
- Layouts that tie on plates and peak tension keep the order of the `at` lists, the take-up's first.
- A loading that would run forward without power is flagged too.
- Motor power is at the shaft, and while starting it's the peak at the end of the ramp. The power
  for holding back and the braking force are at the rim, with no credit for losses.
