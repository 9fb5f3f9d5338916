# Notes

## Open questions
None.

## Rules that must always hold
1. With the counterweight that I'm given, with or without its spares, the belt doesn't slip, sag or
   exceed its strength in any condition, however the bags lie, whether it is running, starting or
   braking.
2. The counterweight is a whole number of plates, and one plate fewer than the lightest, which has no
   spares, would fail a check in some condition, moving or stopped.
3. I'm only told that a layout can't work if no number of plates would do.
4. No other place that I offered for the drives and the take-up needs fewer plates than the one
   that is recommended.
5. If any loading would run the belt backward without power in any condition, I'm warned.
6. I get no answer for a belt that isn't one closed loop with exactly one tensioning device, or
   in which one run is more than twice as long as all of the others together.
7. The tension comes back to where it began after one trip around the loop.
8. With the plates that I'm given and each brake or backstop that I'm told to fit, the stopped belt
   doesn't slide over any drive in any condition, however the bags lie, warning or no warning.
9. The check of a stopped belt never takes plates away from a layout, and adds none to a layout that
   no loading would run even if its drive pulleys had no drag.
10. A layout passes with a number of plates exactly when it would pass with them in every condition
    written out as a description of its own.
11. A description with no condition line gets the report of `usual` alone, which names no condition
    and has no section on them.
12. The pulley loads and tensions are those of the counterweight that I'm told to hang.
13. A description without `spare`, or with `spare=0`, gets the report of the lightest counterweight
    alone, which has no "To hang" line.

## Other rules
- Every part loading counts: each check is made under the loading that is worst for it.
- A loading that runs backward is a warning, and rules no design out.
- Every layout is listed, however many there are.
- A number has at most 6 decimals, and a range that's far wider than any real belt needs. The
  message for one that's outside it gives the range. A grip is at most 1, and a wrap under 360deg.
- A belt that's exactly at a limit passes, and one whose friction exactly holds it isn't flagged.
  One that's exactly held without its drive pulleys' drag isn't checked at rest.
- The last line can end with a carriage return and no LF. Of two carriage returns in a row, the first
  isn't at the end of its line, so it's refused.
- Only LF and CRLF end a line. A form feed, a vertical tab, U+0085, U+2028 or U+2029 in a comment is
  part of that comment.
- A scaled friction, drag or grip is compared with its range exactly, and may have more than 6
  decimals. The belt line's `friction` only counts where a run falls back on it.
- Zero plates is an answer, if the bare carriage is heavy enough.
- Where bags make no difference to a governing case, it names them only on the run that fails.
- A moving case asks for exactly as much as a stopped one if their pulls are within 0.001 N, which
  allows for rounding, and they need the same plates. Needing the same plates isn't a tie by itself.
- A tie is measured from the case that asks for the most, or allows the least. A condition that ties
  is only named if its case really fails with a plate fewer, or a plate more, and for a warning, if
  it really slides. A tie picks the name, and never changes the plates, a peak or a force.
- Where two tied conditions lie on either side of a whole plate, the one that sets the plates is named.
- `spare` is written as `share` is, so `spare=2.0` is 2 plates.
- Each place in the list of layouts goes to the first, by the `at` lists, that ties with the best of
  those left. So three peaks that are 0.0008 N apart don't all tie. Layouts that don't work are
  ordered in the same way, by the plates that they would need and the peak that those would give.
- A loading that would run forward without power is flagged too.
- Motor power is at the shaft, and while starting it's the peak at the end of the ramp. The power
  for holding back and the braking force are at the rim, with no credit for losses.
