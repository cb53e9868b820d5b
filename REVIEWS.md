# Reviews

## 2027-01-07, at b8083ef

### Bugs

Both are a wrong count of moving regions, with the usual options, exit code 0 and no warning on that
pattern. The pitches beside them are within 2% of theory. README.md names no such limit on the counts.

On a round drum whose paste is all centered, a pattern with m still diameters and s bands from the
center to the rim has 2 × m × s regions, or s if m is 0. "Theory" is a solution along the radius alone,
which shares nothing with the program. 8 of 965 random drums of this kind, all driven off center, had
a count that no pattern within 2% of that pitch has.

**1. A pattern of 8 regions is listed with 9.**

    circle 356
    weight 0 0 11.7 200
    drive 125 50

- Right: patterns 11 and 12, at 626.4 Hz, have four still diameters, so 8 regions each. The nearest
  other pattern is 2% higher. The program itself says 8 with `drive 0 0`, or with `--grid 40000`.
- Got: `12  3.924  626.2  9  moves`, and "626.2 Hz, 9 regions" in the picture.
- So too with `weight 0 0 1.1 50` and `drive 90 0`, where pattern 11 has 9 in place of 8.

**2. A pattern of 6 regions is listed with 4.**

    circle 356
    weight 0 0 12.6 60
    weight 0 0 16.9 40
    drive 90 0

- Right: patterns 10 and 11 (487.4 Hz, three diameters) and pattern 12 (490.9 Hz, one diameter and
  three bands) all have 6 regions. The program says 6 for each with `--grid 40000` or `160000`.
- Got: 4 regions for patterns 10 and 11. With `drive 0 0`, pattern 12 has 4 as well.

### Gaps, for the owner to decide

- **`met` can be well over 5 cents out on the real drum.** With `circle 356`, `weight 0 0 10 40`,
  `drive 90 0` and `tension 1000..6000`, `--aim 9=D5` chooses 3194 and says `+0 cents, met`, with no
  warning. In theory that drum is 15 cents sharp, and at `--grid 160000` it reads `+14 cents, missed`.
  Should `met` allow for the grid's error?
- **A motionless pattern can still be blended, against SPEC.md,** as README.md admits. Trace a 356 mm
  circle with 256 corners, and add `weight 0 0 1.1 50` and `drive 0 0`. Pattern 11 is still there in
  theory, but it reads `moves`, is 3% of a blend, and adds a picture at 728.4 Hz. It still moves at
  `--grid 80000`. A true `circle 356` with `drive 0.001 0` gives the same table on the usual grid.
- **A picture can sit beside another drum's tuned file, with nothing to say so.** Tune to `-o u.svg`,
  and then draw a drum with no range to `-o u.svg`: the old `u.tuned.drum` stays, as the ticket asks.
  Two tunings at once to one name left one's picture and the other's drum in 10 of 60 tries.
- **A drum file that's piped in isn't protected.** If `t.tuned.drum` has a range put back in it,
  `cat t.tuned.drum | drumhead /dev/stdin --aim 1=A3 -o t.svg` replaces it, and the range is lost. Given
  by name, or with `<`, it's left alone and the run exits with 1.

### Tried, and found nothing

- The saved drum: 36 odd picture names (dots, links, `..`, bytes that aren't UTF-8, the longest), a
  folder in its place, and a full disk for the tables. 18 odd texts (byte order marks, CRs, ranges in
  comments, the same line twice). Each that was accepted changed only at its ranges, and gave the same
  misses, tables, sand and sound again.
- Tuning: about 700 jobs built from a known answer, with up to three weights and the tension, on
  grids of 1,000 and 2,000. Every miss was 2 cents or less. The widest ranges took under 5 seconds.
- Sand: on 2,774 random outlines, every grain in the SVG was there and inside, by a separate test.
- Long strips, the largest drum, tiny ones, extreme pitches and aims, and a weight of 10,000 times the
  skin's mass (8 seconds). There was no panic or hang.
- Two more gaps that README.md names did little harm. Overlapping weights left no unwarned pitch over
  2% from a finer grid's. From `-n 3` to `-n 60`, a line of sand at `-p 1.3x` moved 3 mm.

## 2027-01-07, second review, at b9d171a

The code is as it was for the review above, so its bugs and gaps are still open. This one looked at
tuning on the usual grid, the sand against exact theory, outlines that aren't round, and the sound.

### Bugs

**1. Tuning three layers of paste can take minutes, where seconds would do.**

    circle 600
    skin 2000
    drive 150 0
    weight 0 0 0..600 230
    weight 0 0 0..600 210
    weight 0 0 0..600 200

Run it with `--aim 1=C1 --aim 6=2.5x --aim 7=2.75x`, and no other option. Each range is about the
skin's own mass, so a tenth of the limit.

- Right: an answer in seconds. README.md gives 3 seconds for the tabla, and half a minute for three
  weights and an aim as high as pattern 30. With the last weight fixed at `0.01`, which is what gets
  chosen for it, the same three misses (+179, +146 and +209 cents) come in 3 seconds.
- Got: 4 minutes 24 seconds on four idle cores, with nothing printed until the end. With `0..300` for
  each range, it was still running after a minute.
- So too with `circle 356`, `skin 3000`, `drive 71.2 35.6`, `weight 0 0 0..240 120`,
  `weight 0 0 0..240 176` and `weight 0 0 0..73 122`, and `--aim 1=51 --aim 6=118 --aim 7=2.65x`. That
  takes 110 seconds. With 120 in place of 122 it takes 5, and the misses are within a cent.
- It's rare. The second drum was one of 59 random jobs on the usual grid, and the rest took 11 seconds
  or less. The first was the slowest of about 400 on coarse grids. Both have a heavy skin, layers of
  nearly one width, and aims that are missed.

### Gaps, for the owner to decide

- **Away from the natural pitches, the sand can show lines that the drum doesn't have, with no
  warning.** README.md says only that lines shift with `-n`, and rule 5 of NOTES.md says that the sand
  lies where the skin is still. Theory here is the exact motion of a round skin. Is a blend of the
  lowest patterns good enough at these pitches, or should the picture say that it's rough?
  - Below its lowest pitch a skin has no still line but the rim. Yet `circle 356` and `drive 165 0`
    with `-p 0.5x` draws two bands across the skin, near x = -140 and x = -38. In theory the motion
    rises steadily through both. examples/round.drum with `-p A2` draws four heaps, which are gone at
    `-n 100`.
  - `circle 356` and `drive 90 0` with `-p 2.45x` draws one line that bulges around the drive. Theory
    crosses the x axis at 35, 56 and 111 on that side, and `-n 150` agrees: a line, and a separate ring.
    At `-p 2.8x` the line passes the drive on the wrong side, about 25 mm from theory's x = 97.
- **Paste can't reach the rim of a `circle`.** On `circle 356`, `weight 0 0 5 356` and
  `weight 165.5 0 5` are refused as not all on the skin, though they only touch the rim. The second is
  accepted on `rectangle 356 356`. Should a coat over the whole head be allowed?

### Tried, and found nothing

- 247 rectangles, upright and turned: the first dozen pitches were within 0.1% of theory. The counts of
  regions, and `moves` or `still`, were right wherever two pitches don't tie.
- The pitches of two triangles at three angles, an L, and a circle with a slit at four angles were
  within 0.4% of known values. Regular polygons of 3 to 12 sides, driven at the center, had the same
  patterns moving as on a grid of 80,000.
- A bare circle has the right counts of regions up to `-n 60`. At `-n 120`, patterns 87, 88, 118 and 119
  have wrong ones (46 for 44 or 12, and 12 for 14). That looks like the two bugs of the review above.
- On 25 drums with weights 1 to 12 mm wide, off center or by the rim, no unwarned pitch was over 0.8%
  from that on a grid of 160,000.
- On a round drum, lines of sand far from the drive were within about 4 mm of theory, at three pitches
  and three driving spots. The kidney's picture looks right in Chromium, and its WAV is well formed,
  with its peaks at the table's pitches.
- Markup, control characters and stray bytes in the drum file's name leave the SVG well formed. Odd
  numbers, pitches and options, and `-` or a device as a file, gave an answer or a refusal, and no panic.
