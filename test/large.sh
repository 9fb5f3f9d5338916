#!/bin/sh
# A belt far longer than any airport's: 2,000 runs, and 40 pulleys that could each take the drive or
# the take-up, which makes 1,560 layouts.
set -eu

awk 'BEGIN {
  print "belt speed=1.5m/s mass=9kg/m strength=9000kN start=30s brake=30s friction=0.03 rollers=6kg/m spacing=1m"
  for (i = 0; i < 2000; i++) {
    printf "run p%d p%d length=10m rise=%dm bags=%dkg/m\n", i, (i + 1) % 2000, i % 500 < 250 ? 1 : -1, i < 1000 ? 30 : 0
    if (i % 50 == 0) {
      printf "pulley p%d wrap=180deg drag=90N mass=35kg\n", i
      places = places (i ? "," : "") "p" i
    }
  }
  print "drive main grip=0.35 efficiency=90% at=" places
  print "takeup plate=25kg at=" places
}' > large.belt

"$PROGRAM" large.belt --tensions > out
test "$(grep -cE '^  p[0-9]+ +p[0-9]+ ' out)" = 1560
grep -q 'WARNING: the belt runs backward' out

# The same belt in three more conditions.
printf 'condition cold friction=130%%\ncondition wet grip=80%%\ncondition warm friction=70%%\n' >> large.belt
"$PROGRAM" large.belt --tensions > out
test "$(grep -cE '^  p[0-9]+ +p[0-9]+ ' out)" = 1560
test "$(grep -c '^Tension in N' out)" = 12

# And with the most spares that can be asked for.
sed '/^takeup/s/$/ spare=100/' large.belt | "$PROGRAM" - --tensions > out
grep -q '^  To hang .*(100 spare)$' out

# A small belt in 10,000 conditions.
{
  cat "$(dirname "$0")/../examples/terminal.belt"
  awk 'BEGIN { for (i = 0; i < 10000; i++) printf "condition c%d friction=%d%%\n", i, 90 + i % 20 }'
} > many.belt
"$PROGRAM" many.belt > out
test "$(grep -c '^Load cases' out)" = 10001
