#!/bin/sh
# Tunes three layers of paste of nearly one width with the built program, $PROGRAM. Alone on four
# cores it takes under ten seconds. The limit leaves room for the scripts that run beside it.
set -eu

printf '%s\n' 'circle 600' 'skin 2000' 'drive 150 0' 'weight 0 0 0..600 230' \
  'weight 0 0 0..600 210' 'weight 0 0 0..600 200' > layers.drum
timeout 100 "$PROGRAM" layers.drum --aim 1=C1 --aim 6=2.5x --aim 7=2.75x > out

sed -n 3,6p out > misses
diff - misses <<'END'
line 6: weight 0 0 0.01 200
pattern 1 at C1: +179 cents, missed
pattern 6 at 2.5x: +146 cents, missed
pattern 7 at 2.75x: +209 cents, missed
END
