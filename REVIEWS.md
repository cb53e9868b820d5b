# Reviews

## 2027-01-07, at b8083ef

### Bugs

Both are a wrong count of moving regions, with the usual options, exit code 0 and no warning on that
pattern. The pitches beside them are within 2% of theory. README.md names no such limit on the counts.

On a round drum whose paste is all centered, a pattern with m still diameters and s bands from the
center to the rim has 2 × m × s regions, or s if m is 0. "Theory" is a solution along the radius alone,
which shares nothing with the program. 8 of 965 random drums of this kind, all driven off center, had
a count that no pattern within 2% of that pitch has.

**1. A pattern of 8 regions is listed with 9.**

    circle 356
    weight 0 0 11.7 200
    drive 125 50

- Right: patterns 11 and 12, at 626.4 Hz, have four still diameters, so 8 regions each. The nearest
  other pattern is 2% higher. The program itself says 8 with `drive 0 0`, or with `--grid 40000`.
- Got: `12  3.924  626.2  9  moves`, and "626.2 Hz, 9 regions" in the picture.
- So too with `weight 0 0 1.1 50` and `drive 90 0`, where pattern 11 has 9 in place of 8.

**2. A pattern of 6 regions is listed with 4.**

    circle 356
    weight 0 0 12.6 60
    weight 0 0 16.9 40
    drive 90 0

- Right: patterns 10 and 11 (487.4 Hz, three diameters) and pattern 12 (490.9 Hz, one diameter and
  three bands) all have 6 regions. The program says 6 for each with `--grid 40000` or `160000`.
- Got: 4 regions for patterns 10 and 11. With `drive 0 0`, pattern 12 has 4 as well.

### Gaps, for the owner to decide

- **`met` can be well over 5 cents out on the real drum.** With `circle 356`, `weight 0 0 10 40`,
  `drive 90 0` and `tension 1000..6000`, `--aim 9=D5` chooses 3194 and says `+0 cents, met`, with no
  warning. In theory that drum is 15 cents sharp, and at `--grid 160000` it reads `+14 cents, missed`.
  Should `met` allow for the grid's error?
- **A motionless pattern can still be blended, against SPEC.md,** as README.md admits. Trace a 356 mm
  circle with 256 corners, and add `weight 0 0 1.1 50` and `drive 0 0`. Pattern 11 is still there in
  theory, but it reads `moves`, is 3% of a blend, and adds a picture at 728.4 Hz. It still moves at
  `--grid 80000`. A true `circle 356` with `drive 0.001 0` gives the same table on the usual grid.
- **A picture can sit beside another drum's tuned file, with nothing to say so.** Tune to `-o u.svg`,
  and then draw a drum with no range to `-o u.svg`: the old `u.tuned.drum` stays, as the ticket asks.
  Two tunings at once to one name left one's picture and the other's drum in 10 of 60 tries.
- **A drum file that's piped in isn't protected.** If `t.tuned.drum` has a range put back in it,
  `cat t.tuned.drum | drumhead /dev/stdin --aim 1=A3 -o t.svg` replaces it, and the range is lost. Given
  by name, or with `<`, it's left alone and the run exits with 1.

### Tried, and found nothing

- The saved drum: 36 odd picture names (dots, links, `..`, bytes that aren't UTF-8, the longest), a
  folder in its place, and a full disk for the tables. 18 odd texts (byte order marks, CRs, ranges in
  comments, the same line twice). Each that was accepted changed only at its ranges, and gave the same
  misses, tables, sand and sound again.
- Tuning: about 700 jobs built from a known answer, with up to three weights and the tension, on
  grids of 1,000 and 2,000. Every miss was 2 cents or less. The widest ranges took under 5 seconds.
- Sand: on 2,774 random outlines, every grain in the SVG was there and inside, by a separate test.
- Long strips, the largest drum, tiny ones, extreme pitches and aims, and a weight of 10,000 times the
  skin's mass (8 seconds). There was no panic or hang.
- Two more gaps that README.md names did little harm. Overlapping weights left no unwarned pitch over
  2% from a finer grid's. From `-n 3` to `-n 60`, a line of sand at `-p 1.3x` moved 3 mm.
