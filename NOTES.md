# Notes

## Rules that must always hold
1. With the counterweight that I'm given, with or without its spares, the belt doesn't slip, sag or
   exceed its strength in any condition, however the bags lie, whether it is running, starting or
   braking.
2. With that counterweight and each brake or backstop that I'm told to fit, the stopped belt doesn't
   slide over any drive in any condition, however the bags lie, warning or no warning. A layout needs
   no plates for this if no loading would run it even with no drag on its drive pulleys.
3. The counterweight is a whole number of plates. Without its spares it's the lightest that passes
   every check, moving or stopped, and no other layout that I offered needs fewer plates than the one
   that is recommended. I'm only told that a layout can't work if no number of plates would do.
4. A layout passes with a number of plates exactly when it would pass with them in every condition
   written out as a description of its own.
5. If any loading would run the belt backward or forward without power in any condition, I'm warned.
6. I get no answer for a belt that isn't one closed loop with exactly one tensioning device, or
   in which one run is more than twice as long as all of the others together.
7. The tension comes back to where it began after one trip around the loop.
8. The pulley loads and tensions are those of the counterweight that I'm told to hang.

## Other rules
- A number has at most 6 decimals, and a range that's far wider than any real belt needs. The
  message for one that's outside it gives the range. A grip is at most 1, and a wrap under 360deg.
- `spare` and `share` may be written with decimals that are 0, so `spare=2.0` is 2 plates.
- A scaled friction, drag or grip is compared with its range exactly, and may have more than 6
  decimals. The belt line's `friction` only counts where a run falls back on it.
- The last line can end with a carriage return and no LF. Of two carriage returns in a row, the first
  isn't at the end of its line, so it's refused. A form feed, a vertical tab, U+0085, U+2028 or U+2029
  doesn't end a line, so in a comment it's part of that comment.
- A belt whose friction exactly holds it isn't warned of, and one that's exactly held without its
  drive pulleys' drag isn't checked at rest.
- Zero plates is an answer, if the bare carriage is heavy enough.
- Where bags make no difference to a governing case, it names them only on the run that fails.
- Two cases tie, whether moving or stopped, if their pulls are within 0.001 N and they come to the
  same plates. That's measured from the case that asks for the most, or allows the least. So a case
  is only named if it really fails with a plate fewer, or a plate more, and a warning's condition only
  if it really slides. A tie picks the name, and never changes the plates, a peak or a force.
- Each place in the list of layouts goes to the first, by the `at` lists, that ties with the best of
  those left. So three peaks that are 0.0008 N apart don't all tie. Layouts that don't work are
  ordered in the same way, by the plates that they would need and the peak that those would give.
- Motor power is at the shaft, and while starting it's the peak at the end of the ramp. The power
  for holding back and the braking force are at the rim, with no credit for losses.
