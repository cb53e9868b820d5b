#!/bin/sh
# Tunes the tabla with the built program, $PROGRAM, on the usual grid, as README.md shows.
set -eu

aims='--aim 2=D5 --aim 4=A5 --aim 5=A5 --aim 7=D6 --aim 9=D6'
tabla=$(dirname "$0")/../examples/tuning/tabla.drum
mkdir open chosen
timeout 60 "$PROGRAM" "$tabla" $aims -o open/sand.svg --sound open/tap.wav > open/out

head -n 9 open/out > opening
diff - opening <<'END'
line 4: tension 3524
line 5: weight 0 0 3.43 70
line 6: weight 0 0 0.78 50
pattern 2 at D5: +3 cents, met
pattern 4 at A5: -4 cents, met
pattern 5 at A5: -4 cents, met
pattern 7 at D6: +0 cents, met
pattern 9 at D6: +5 cents, met

END

# The saved drum has the chosen lines, and with them all else is the same. The drawings only move up
# the page.
sed 's/2000\.\.6000/3524/; s/0\.\.5 70/3.43 70/; s/0\.\.5 50/0.78 50/' "$tabla" | cmp - open/sand.tuned.drum
"$PROGRAM" open/sand.tuned.drum $aims -o chosen/sand.svg --sound chosen/tap.wav > chosen/out
tail -n +4 open/out | diff - chosen/out
cmp open/tap.wav chosen/tap.wav
for run in open chosen; do grep '<path' $run/sand.svg > $run/paths; done
cmp open/paths chosen/paths

# The widest ranges that are allowed: a million tensions, and 100 million choices for each weight.
printf '%s\n' 'circle 30000' 'tension 0..1000000' 'weight 0 0 0..1000000 9000' \
  'weight 5000 0 0..1000000 4000' 'weight 0 7000 0..1000000 3000' 'drive 40 15' > huge.drum
"$PROGRAM" huge.drum -n 5 --grid 2000 --aim 1=20 --aim 2=1.5x --aim 4=2.3x --aim 5=2.6x > out
[ "$(sed -n 's/.*: +0 cents, //p' out | tr '\n' ' ')" = 'met unsure unsure unsure ' ]

# A finer grid settles an aim that's unsure on the usual one.
printf '%s\n' 'circle 356' 'weight 0 0 10 40' 'drive 0 0' 'tension 3151' > head.drum
"$PROGRAM" head.drum --aim 9=D5 -n 9 -p 1x --grid 50000 > out
diff - out <<'END'
pattern 9 at D5: +0 cents, met

pattern  ratio     Hz  regions  at the drive
      1  1.000  128.9        1  moves
      2  2.619  337.7        2  still
      3  2.619  337.7        2  still         same pitch as 2
      4  2.621  338.0        2  moves         same pitch as 3
      5  3.244  418.3        4  still
      6  3.244  418.3        4  still         same pitch as 5
      7  3.908  503.9        4  still
      8  3.908  504.0        4  still         same pitch as 7
      9  4.555  587.3        3  moves

driven at Hz  ratio  strongest patterns
       128.9  1.000  1 (100%)
END
