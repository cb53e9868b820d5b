#!/bin/sh
# An outline that's traced with 12,000 smooth points takes seconds, and has the pitch of its shape.
set -eu

# Takes the lowest pitch in theory, and awk's statements that set x and y from c and s, the cosine
# and sine of an angle.
check() {
  awk 'BEGIN {
    for (i = 0; i < 12000; i++) {
      angle = i * 8 * atan2(1, 1) / 12000; c = cos(angle); s = sin(angle)
      '"$2"'
      printf "curve %.3f %.3f\n", x, y
    }
    print "drive 20 10"
  }' > traced.drum
  timeout 60 "$PROGRAM" traced.drum -n 1 > tables || { echo "$2: exit code $?"; exit 1; }
  grep -q " 1  1.000  $1 " tables || { cat tables; exit 1; }
}

check 231.0 'x = 178 * c; y = 178 * s'

# A square has thousands of edges at one height, and as many above one another.
check 253.2 'far = sqrt(c * c > s * s ? c * c : s * s); x = 150 * c / far; y = 150 * s / far'

# On its corner, it has long slanted sides.
check 253.2 'far = (sqrt(c * c) + sqrt(s * s)) / sqrt(2); x = 150 * c / far; y = 150 * s / far'
