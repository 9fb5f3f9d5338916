# Notes

## Open questions
SPEC.md is a brief, so these were decided without the owner.

- **Should the counterweight allow for friction that varies?** It doesn't: a moving belt has just
  the friction that's given. A high estimate isn't always safe, as examples/terminal.belt gets 32
  plates at 0.035 and needs 37 at 0.025. The alternative is to take a range, and to meet both ends.
- **Should every layout be listed, however many there are?** They are. Four drives and a take-up
  that could each go on any of 10 pulleys take under a second, but on any of 20 they take a minute
  and 2.5 GB, for a report of 1.9 million lines. The alternative is to list only the best.
- **Which part loadings are awkward?** All of them are covered: each check is made under the
  loading that is worst for it, and not under a fixed list.
- **How much friction holds a belt that has no power?** Half of the running friction, as is usual
  when sizing a backstop, since friction is estimated high and here that is the unsafe side. So a
  belt near the line is flagged. A description can give another share.
- **Does a loading that runs backward rule out a design?** No. It is flagged, and the counterweight
  is still given, since the cure is a backstop and no counterweight changes it.

## Rules that must always hold
1. With the counterweight that I'm given, the belt doesn't slip, sag or exceed its strength, however
   the bags lie, whether it is running, starting or braking.
2. The counterweight is a whole number of plates, and one plate fewer would fail a check, moving or
   stopped.
3. I'm only told that a layout can't work if no number of plates would do.
4. No other place that I offered for the drives and the take-up needs fewer plates than the one
   that is recommended.
5. If any loading would run the belt backward without power, I'm warned.
6. I get no answer for a belt that isn't one closed loop with exactly one tensioning device.
7. The tension comes back to where it began after one trip around the loop.
8. With the plates that I'm given and the brake or backstop that I'm told to fit, the stopped belt
   doesn't slide over any drive, however the bags lie.
9. The check of a stopped belt never takes plates away from a layout, and adds none to a belt that
   has no warning.

## Other rules
- A number has at most 6 decimals, and a range that's far wider than any real belt needs. The
  message for one that's outside it gives the range. A grip is at most 1, and a wrap under 360deg.
- A belt that's exactly at a limit passes, and one whose friction exactly holds it isn't flagged.
- The last line can end with a carriage return and no LF. Of two carriage returns in a row, the first
  isn't at the end of its line, so it's refused.
- Zero plates is an answer, if the bare carriage is heavy enough.
- Where bags make no difference to a governing case, it names them only on the run that fails.
- A moving case asks for exactly as much as a stopped one if their pulls are within 0.001 N, which
  allows for rounding, and they need the same plates. Needing the same plates isn't a tie by itself.
- Layouts that tie on plates and peak tension keep the order of the `at` lists, the take-up's first.
- A loading that would run forward without power is flagged too.
- Motor power is at the shaft, and while starting it's the peak at the end of the ramp. The power
  for holding back and the braking force are at the rim, with no credit for losses.
