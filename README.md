# Sand on a Drumhead

This command shows a drum builder how a head of any shape will vibrate. You describe its outline, any
weights that are stuck to the skin, and the spot where it's driven. The command lists the skin's natural
patterns of vibration, and draws where sprinkled sand would gather at each pitch. It can also save the
sound of a tap, and choose the tension and tuning paste that come nearest to the notes that you want.

## A first run

A drum is a small text file, with lengths in millimeters. This is examples/round.drum:

    # A plain 14-inch head, driven off center.
    circle 356
    drive 125 50

From the project's folder, build the command, and ask it for six patterns and a picture:

    $ stet build -o tmp/drumhead
    $ tmp/drumhead examples/round.drum -n 6 -o tmp/round.svg
    pattern  ratio     Hz  regions  at the drive
          1  1.000  231.0        1  moves
          2  1.593  368.0        2  moves
          3  1.593  368.0        2  still         same pitch as 2
          4  2.135  493.1        4  moves
          5  2.135  493.2        4  moves         same pitch as 4
          6  2.295  530.0        2  moves

    driven at Hz  ratio  strongest patterns
           231.0  1.000  1 (100%)
           368.0  1.593  2 (100%)
           493.1  2.135  4 (52%), 5 (47%)
           530.0  2.295  6 (100%)

**The first table** lists the patterns from the lowest pitch upward. A ratio is a pitch as a multiple of
the lowest. The regions are the parts of the skin that move, with still lines between them. A pattern is
`still`, or motionless, at the drive if that spot has under 1% of its greatest motion. The drive can't
sound such a pattern, so it's left out of the sand and the sound.

**The second table** has a row for each pitch that the skin is driven at. The skin then moves in a blend
of patterns, and the row names up to three of them, each with its share of the blend's energy.

**The picture**, tmp/round.svg, opens in a browser. It has a large drawing for each row of the second
table, where the pale sand lies along the rim and the other lines that stay still. The red ring is the
driving spot, and any blue patches are weights. Below those is a small drawing of each pattern, in which
orange rises as blue falls. A dim one is still at the drive.

These two commands drive an odd shape at pitches of your choice, and save the sound of a tabla:

    $ tmp/drumhead examples/kidney.drum -p 1.5x -p A4 -o tmp/kidney.svg
    $ tmp/drumhead examples/tabla.drum --sound tmp/tabla.wav

## The drum file

A drum needs one outline and one `drive`. The driving spot and the whole of each weight have to be
inside the outline. The y axis points up, and `#` starts a comment.

| Line | Meaning |
|-|-|
| `circle DIAMETER`, `ellipse WIDTH HEIGHT`, `rectangle WIDTH HEIGHT` | This is a ready-made outline, centered on 0 0. |
| `corner X Y`, `curve X Y` | This is the next point of an outline of your own, which has a corner there or passes through smoothly. You can mix them, and the last joins the first. |
| `drive X Y` | The skin is driven at this spot. |
| `weight X Y GRAMS [WIDTH]` | This is a round patch of putty or paste, 25 mm wide unless you say. You can have any number of them. |
| `skin GRAMS_PER_SQUARE_METER` | This is the skin's mass, which is 260 unless you say. |
| `tension NEWTONS_PER_METER` | This is the skin's tension, which is 3000 unless you say. |

## Options

| Option | What it does |
|-|-|
| `-o FILE` | It saves the picture, as SVG. A name that ends in `.ppm`, `.png`, `.jpg`, `.jpeg` or `.pdf`, in either case, is a wrong option, and nothing is written. |
| `--sound FILE` | It saves a tap on the driving spot, as WAV. |
| `-p PITCH` | It drives the skin at `440` Hz, at a note such as `F#3`, or at `1.59x` its lowest pitch. Repeat it for more. Without it, you get each listed pitch that the drive can sound. |
| `--aim N=PITCH` | It asks that pattern N have that pitch, as in `1=D4`, `1=294` or `2=1.5x`. Repeat it for more, and see [Tuning](#tuning). |
| `-n N` | It lists N patterns, in place of 12. Raise it to ask for a pitch above them. |
| `--grid POINTS` | It lays about this many points over the skin, in place of 10,000. More is slower and more exact. |
| `--grains N` | It pours N grains for each pitch, in place of 9,000. |
| `--seed N` | It pours them another way. The same seed gives the same picture. |

A note is a capital A to G, perhaps `#` or `b`, and an octave from 0 to 9. Tuning is equal, A4 is
440 Hz, and C4 is middle C.

The command exits with 1 for a drum or a request that it refuses, 2 for a wrong option or a file that it
can't read, and 3 for output that it can't write. If an output would replace your drum file, or any
ordinary file that holds the very text that was read, it exits with 1 before anything is written. It
names that file, and the output that needs another name.

## Tuning

The tension, and the grams of up to three weights, may be a range. Give at least as many aims as ranges,
and the command chooses the amounts. This is examples/tuning/tabla.drum:

    # The tabla, with its tension and its two layers of paste left for the command to choose.
    circle 140
    skin 250
    tension 2000..6000
    weight 0 0 0..5 70
    weight 0 0 0..5 50
    drive 40 15

Tuning it takes a few seconds on four cores:

    $ tmp/drumhead examples/tuning/tabla.drum -o tmp/tabla.svg \
        --aim 2=D5 --aim 4=A5 --aim 5=A5 --aim 7=D6 --aim 9=D6
    line 4: tension 3524
    line 5: weight 0 0 3.43 70
    line 6: weight 0 0 0.78 50
    pattern 2 at D5: +3 cents, met
    pattern 4 at A5: -4 cents, met
    pattern 5 at A5: -4 cents, met
    pattern 7 at D6: +0 cents, met
    pattern 9 at D6: +5 cents, met

    pattern  ratio      Hz  regions  at the drive
          1  1.000   318.0        1  moves
          2  1.850   588.2        2  moves
    ...

The tables, sand and sound are the tuned drum's, and the picture has those first lines too. Patterns'
numbers and ratios, for `-p` too, go by the tuned drum's table. With no ranges, aims just report their
misses.

**Each aim gets a miss and a verdict.** The miss is in cents, and positive when the drum is sharp. An aim
is `unsure`, whatever its miss, if its pattern's waves are under 18 grid steps long where the skin is
heaviest. A finer `--grid` settles it, since four times the points give twice the steps. Any other aim
is `met` if the printed miss is 5 or less either way, and `missed` if it isn't. All three exit with 0.

**The choices** are the whole N/m, or hundredths of a gram, in a range, with its ends but never zero. The
command looks all over the ranges for the least sum of squared misses, and on a tie for less paste. A
search can't try everything, so it promises just this: no other tension does better, nor does one step
of one weight with the tension chosen again.

**The tuned drum is saved** beside a picture whose name ends in `.svg`, in either case, whatever the
verdicts. So the command above also writes tmp/tabla.tuned.drum, in place of any earlier one. It's your
file's text with each range replaced by its choice, and with the same options it gives the same results.
If you put a range back into it, it's your drum file, so give the picture another name, even if you pipe
it in.

**Some requests are refused.** The command exits with 2 for a malformed aim, two aims for one pattern, or
a ratio for pattern 1. It exits with 1 for an aim above `-n`, fewer aims than ranges, or a range of
tension when every aim is a ratio. So it does for a range that has no choice in it, has an end below 0 or
above 1,000,000, is on a fourth weight, or allows over ten times the bare skin's mass.

## Limits

**Pitches**
- The skin is an ideal one, evenly stretched, with no stiffness and no air around it. A real drum sounds
  lower, most of all in its first few patterns.
- On the usual grid, a round drum's first dozen pitches are within 0.1% of theory. Sharp inward corners
  and tiny weights are less exact, so see how much a finer `--grid` changes them. An aim that's `met` can
  still be `missed` on a finer grid.
- Waves are shortest under a small, heavy weight. A line under the table, and a red band in the picture,
  warn you from which pattern they're too short for the grid. From there up, pitches may be far out, in
  the wrong order or missing. The warning looks only at the weights' centers, so it doesn't count an
  overlap of two weights that holds neither center.

**Regions and motionless patterns**
- A *centered circle* is a `circle`, or an `ellipse` of equal width and height, with every weight at 0 0.
  A round outline that's traced isn't one. For each of its patterns that isn't warned of, the table and
  the picture have theory's regions: 2 × m × s for m still diameters and s bands, or s if m is 0, less any
  that are motionless. If it's driven at 0 0, just the rings among those patterns move.
- On every other drum, the grid can mix patterns whose pitches are within a few percent, or join two
  regions where still lines nearly cross, so a count can be wrong with no warning. Patterns with exactly
  one pitch have no single right count.
- Except on a centered circle that's driven at 0 0, the grid's error can lift a pattern that's motionless
  in theory over the 1% that counts as moving. A finer `--grid` makes both kinds of error rarer.

**Sand**
- The sand follows the skin's whole motion, with all the patterns above those that were solved for, so
  you needn't raise `-n` for it. The printed shares are those of the solved patterns alone.
- A solved pattern that's motionless at the driving spot stays out. Within a millimeter or two of the rim
  even the lowest one is motionless, so a drive there can give a false line.
- Sand lies wherever the skin moves too little to lift it. So a line is broad where the motion is weak,
  as it is far from the drive at a low pitch.

**Files**
- A weight that only touches a curved rim may be refused, since a curve is made of short straight edges.
  That happens to `weight 0 0 5 356` on `circle 356`, so make such a weight a little narrower.
- A run with no range neither writes nor removes a tuned drum. So an earlier one stays beside a later
  picture of the same name, though that shows another drum.

**Time, on four cores**
- More ranges, and aims at higher patterns, take longer. Three weights with aims among the first dozen
  patterns take about 5 seconds and seldom over 15. An aim at pattern 30 takes about half a minute.
- A weight of 10,000 times the skin's mass takes about 20 seconds, and ten times that a minute or more.

## What is proved, and what is only tested

The proofs hold for the drum as it was read, and for the answers before they're written out, in a run
that finishes. Reading your drum file and options, writing the tables, the SVG and the WAV, and finishing
without a panic or a wrong refusal are only tested. `stet prove` checks the proofs, and
`stet test --scripts` runs the tests.

**These are proved about the drum, the sand and the sound.**
- The driving spot and each weight's center are inside the outline, no weight hangs over the rim, and no
  two edges meet unless they're neighbors. Measuring the distance to the rim, and telling whether two
  edges meet, are only tested.
- A blend and its sand leave out every solved pattern that's motionless at the drive, and use every other
  once. The table calls just the motionless ones still. Measuring that motion, adding up the blend, and
  that the higher patterns bring no motionless one back in, are only tested.
- Each pitch that you ask for gets its own blend and sand, in your order. Every pitch gets all of its
  `--grains`, poured with your `--seed`, and each is inside the outline and off the rim. Turning a note or
  a ratio into Hz, and choosing pitches when you give none, are only tested.
- A tap has 3 seconds of samples. It's refused as having no sound just when no pattern that moves at the
  drive is below 22,050 Hz.

**These are proved about tuning.**
- The results are for your drum, with one choice from each range and nothing else changed. How good the
  choice is, and that it's the one that the search found, are only tested.
- Each aim gets its own verdict, in your order, by the rule under [Tuning](#tuning) and the pitches in the
  table. Waves that are short enough for a warning always make it `unsure`. Working out the cents, and
  measuring the waves, are only tested.
- In the tuned drum's text, only the ranges change, each to its choice. Splitting and joining the lines,
  finding the ranges, and writing a choice's digits are only tested.

**These are proved about your files.**
- No file is changed but the tuned drum and those that you name after `-o` and `--sound`. The tuned drum
  is saved only for a drum with a range and a picture that ends in `.svg`. It goes in the picture's folder,
  under its name with `.tuned.drum` for `.svg`. Finding that folder, and that the tuned drum is saved
  whenever it should be, are only tested.
- Nothing is saved until every output's place has been tried, and none was found to be your drum file.
  Before each save, the system has also said that the two aren't one file, and that no ordinary file there
  holds the text that was read. That doesn't protect a file that's changed on its way down a pipe, or
  swapped just before the save. The refusal's words and exit code, and that a link doesn't hide the drum
  file, are only tested.

**Two rules are checked on every run,** and it's proved that neither check can be skipped.
- Patterns go from the lowest pitch upward, and none repeats another, even upside down. It's proved that
  the table lists the first of them, each once and in order. That the check knows a repeat is only tested.
- Each chosen amount is one of its range's choices. Working out the choices from the ends that you wrote
  is only tested.

**All else is only tested.**
- The pitches are compared with theory for circles, rectangles, a heavy weight and the tabla, and with
  published values for the two drums that can't be told apart by ear. On a circle with one weight of many
  sizes in its middle, a pitch with no warning is within 3% of theory, and one whose aim isn't `unsure` is
  within 10 cents. Of several weights, the warning goes by the one that's heaviest for its size.
- On small grids, a count that doesn't use the solver shows that no pattern is skipped. It shares the
  grid, so it can't see a pattern that the grid is too coarse for.
- A centered circle's regions, and which of its patterns move, are compared with theory for many pastes
  and grids. Other drums' ratios, regions and blends are tested on examples.
- The motion that the sand goes by is compared with theory on a circle, and on random small drums with a
  solution that uses no patterns. The sand gathers on its own pitch's still lines, and each seed pours it
  another way.
- The tuning's promise is tried on random drums and aims, and on small ranges and grids against every
  choice. The saved drum, or the chosen lines copied by hand, give the same misses, tables, sand and sound.
- The picture is read back for its scale, captions, shapes, dimming, warning and layout. Where Chromium is
  installed, a script also checks that every grain shows at its own place. The sound is measured for
  each pattern's pitch, loudness and fading.
- Just the five endings under [Options](#options) are refused for a picture. No output replaces another,
  and a run never leaves half a picture or half a tuned drum.
