#!/bin/sh
# Runs a large job through the built program, $PROGRAM: a round drum traced with 5,000 points, on a
# fine grid, with a lot of sand.
set -eu

awk 'BEGIN {
  for (i = 0; i < 5000; i++) {
    angle = i * 8 * atan2(1, 1) / 5000
    printf "corner %.3f %.3f\n", 178 * cos(angle), 178 * sin(angle)
  }
  print "drive 0 0"
}' > traced.drum
"$PROGRAM" traced.drum -n 30 --grid 30000 --grains 50000 -o sand.svg --sound tap.wav > tables

# Only the four patterns that are all rings move in the middle. Their ratios are within 0.1% of
# those of the Bessel function's zeros.
awk 'BEGIN { split("2.40483 5.52008 8.65373 11.79153", zeros) }
  $5 == "moves" {
    error = $2 * zeros[1] / zeros[++rings] - 1
    print $1, $4, (error < 0.001 && error > -0.001 ? "in tune" : "out of tune")
  }' tables > driven
printf '1 1 in tune\n6 2 in tune\n15 3 in tune\n30 4 in tune\n' | diff - driven

# Each of those four pitches shows every grain, within the 178 mm radius.
grep 'class="sand"' sand.svg | tr M '\n' | tr h ' ' | awk '
  /^-?[0-9]/ && $1 * $1 + $2 * $2 < 178.001 * 178.001 { inside++ }
  END { if (inside != 4 * 50000) { print inside " grains are inside"; exit 1 } }'

[ "$(head -c 4 tap.wav)" = RIFF ]
