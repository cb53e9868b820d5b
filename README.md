# Sand on a Drumhead

Finds the vibration patterns of a stretched skin of any outline, and draws where sprinkled sand
would gather at each pitch.

    stet build -o tmp/drumhead
    tmp/drumhead examples/kidney.drum -o tmp/kidney.svg
    tmp/drumhead examples/round.drum -p 493 -p 2.8x -o tmp/round.svg
    tmp/drumhead examples/tabla.drum --sound tmp/tabla.wav

Every run prints the natural patterns, and then what's blended at each pitch:

    $ tmp/drumhead examples/round.drum -n 6
    pattern  ratio     Hz  regions  at the drive
          1  1.000  231.0        1  moves
          2  1.593  368.0        2  moves
          3  1.593  368.0        2  still         same pitch as 2
          4  2.135  493.1        4  moves
          5  2.135  493.2        4  moves         same pitch as 4
          6  2.295  530.0        2  moves

    driven at Hz  ratio  strongest patterns
           231.0  1.000  1 (100%)
           368.0  1.593  2 (100%)
           493.1  2.135  4 (52%), 5 (47%)
           530.0  2.295  6 (100%)

| Option | What it does |
|-|-|
| `-o FILE` | Saves an SVG of the sand at each pitch, with a drawing of each pattern below. A name that ends in `.ppm`, `.png`, `.jpg`, `.jpeg` or `.pdf`, in either case, is a wrong option, and nothing is written. If the drum has a range, `-o X.svg` also saves the tuned drum as `X.tuned.drum`. |
| `--sound FILE` | Saves a WAV of a tap on the driving spot. |
| `-p PITCH` | Drives the skin at `440` Hz, at a note such as `F#3`, or at `1.59x` its lowest pitch. Repeat it for more. Without it, you get each listed pitch that the drive can sound. |
| `--aim N=PITCH` | Asks that pattern N have that pitch: `1=D4`, `1=294` or `2=1.5x`. Repeat it for more. See [Tuning](#tuning). |
| `-n N` | Lists N patterns (12). Raise it to ask for a pitch above them. |
| `--grid POINTS` | Lays about this many points over the skin (10,000). More is slower and more exact. |
| `--grains N` | Pours N grains for each pitch (9,000). |
| `--seed N` | Pours them another way. The same seed gives the same picture. |

A note is a capital A to G, perhaps `#` or `b`, and an octave from 0 to 9. Tuning is equal, A4 is
440 Hz, and C4 is middle C.

It exits with 1 for a drum or a request that it refuses, 2 for a wrong option or a file that it can't
read, and 3 for output that it can't write.

If an output would replace your drum file, or any ordinary file that holds the very text that was read,
it exits with 1 before anything is written. It names that file, and the output that needs another name.

## The drum file

Lengths are in millimeters, y points up, and `#` starts a comment. A drum needs one outline and one
`drive`.

| Line | Meaning |
|-|-|
| `circle DIAMETER`, `ellipse WIDTH HEIGHT`, `rectangle WIDTH HEIGHT` | A ready-made outline, centered on 0 0. |
| `corner X Y`, `curve X Y` | The next point of an outline of your own, which has a corner there or passes through smoothly. Mix them freely. The last joins the first. |
| `drive X Y` | The spot where the skin is driven. |
| `weight X Y GRAMS [WIDTH]` | A round patch of putty or paste, 25 mm wide unless you say. Any number of them. |
| `skin GRAMS_PER_SQUARE_METER` | 260 unless you say. |
| `tension NEWTONS_PER_METER` | 3000 unless you say. |

## Tuning

The tension, and the grams of up to three weights, may be a range such as `0..5`. Give an `--aim` for
each range, or more, and the command chooses the amounts. This is examples/tabla.drum with ranges:

    # Layers of tuning paste pull a round drum's overtones toward whole multiples of the lowest pitch.
    circle 140
    skin 250
    tension 2000..6000
    weight 0 0 0..5 70
    weight 0 0 0..5 50
    drive 40 15

It takes about 3 seconds on four cores:

    $ tmp/drumhead tabla.drum --aim 2=D5 --aim 4=A5 --aim 5=A5 --aim 7=D6 --aim 9=D6
    line 4: tension 3524
    line 5: weight 0 0 3.43 70
    line 6: weight 0 0 0.78 50
    pattern 2 at D5: +3 cents, met
    pattern 4 at A5: -4 cents, met
    pattern 5 at A5: -4 cents, met
    pattern 7 at D6: +0 cents, met
    pattern 9 at D6: +5 cents, met

    pattern  ratio      Hz  regions  at the drive
          1  1.000   318.0        1  moves
          2  1.850   588.2        2  moves
    ...

The tables, sand and sound are the tuned drum's, and the picture has those first lines too. Patterns'
numbers and ratios, for `-p` too, go by the tuned drum's table.

If the picture's name ends in `.svg`, in either case, the tuned drum is saved beside it, whatever the
misses: `-o out/tabla.svg` also gives `out/tabla.tuned.drum`, in place of any earlier one. It's your
file's text with each range replaced by its choice, so your comments and spacing stay. Run it with the
same options to get the same again. Your drum file is never written over, so if you put a range back
into `tabla.tuned.drum`, give the picture another name, even if you pipe it in.

A miss is in cents, and positive when the drum is sharp. An aim is `unsure`, whatever its miss, if its
pattern's waves are under 18 grid steps long where the skin is heaviest. A finer `--grid` settles it:
four times the points give twice the steps. Any other aim is `met` if the printed miss is 5 or less
either way, else `missed`. All three exit with 0. With no ranges, aims just report their misses.

The choices are the whole N/m, or hundredths of a gram, in a range, with its ends but never zero. The
command looks all over the ranges for the least sum of squared misses, and on a tie for less paste. A
search can't try everything, so it promises just this: **no other tension does better, nor does one
step of one weight with the tension chosen again.** More ranges, and aims at higher patterns, take
longer. On four cores, three weights with aims among the first dozen patterns take about 5 seconds and
seldom over 15, even if the layers have nearly one width. An aim at pattern 30 takes about half a minute.

It exits with 2 for a malformed aim, two aims for one pattern, or a ratio for pattern 1. It exits with
1 for an aim above `-n`, fewer aims than ranges, or a range of tension when every aim is a ratio. So it
does for a range that has no choice in it, has an end below 0 or above 1,000,000, is on a fourth
weight, or allows over ten times the bare skin's mass.

## How far to trust it

The skin is an ideal one, evenly stretched, with no stiffness and no air around it. A real drum
sounds lower, most of all in its first few patterns. On the usual grid, a round drum's first dozen
pitches are within 0.1% of theory. Sharp inward corners and tiny weights are less exact, so see how
much a finer `--grid` changes them. Waves are shortest under a small, heavy weight, and a line under
the table warns you from which pattern they're too short for the grid. The picture has the same line,
on a red band above the sand. From there up, pitches may be far out, in the wrong order or missing.
The warning looks for the heaviest spot only at the weights' centers, so it doesn't count an overlap
of two weights that holds neither center.

If a `circle` has its drive and all of its weights at 0 0, just the patterns of rings move, at any
`--grid` and `-n`, below any that's warned of. On every other drum, the grid's error can still lift a
pattern that is motionless in theory over the 1% that counts as moving. That includes a round outline
that's traced, but an `ellipse` of equal width and height counts as a `circle`. A finer `--grid`
lessens the error.

On a `circle` with every weight at 0 0, wherever it's driven, a pattern with m still diameters and s
bands has 2 × m × s regions, or s if m is 0, less any that are motionless. The table and the picture
agree with that for every pattern that isn't warned of. On every other drum, even a round one that's
traced, regions are counted on the grid. It can mix patterns whose pitches are within a few percent, or
join two regions where still lines nearly cross, so a count can be wrong with no warning. A finer
`--grid` makes that rarer, but patterns with exactly one pitch have no single right count.

The sand follows the skin's whole motion at any pitch, with all the patterns above the solved ones, so
you needn't raise `-n` for it. Only a solved pattern that's motionless at the driving spot is left out,
which can still give a false line if that spot is within a millimeter or two of the rim. The printed
shares are those of the solved patterns. Sand lies wherever the skin moves too little to lift it, so a
line is broad where the motion is weak, as it is far from the drive at a low pitch.

Huge weights slow the solver: one of 10,000 times the skin's mass takes about 20 seconds, and ten
times that takes a minute or more.

**Proved**

These rules hold for the drum as it was read, and for the answers before they're written out, in a run
that finishes. Reading your drum file and options, writing the tables, the SVG and the WAV, and
finishing without a panic or a wrong refusal are only tested.

- Of the patterns that were solved for, a blend and its sand leave out every one that is motionless at
  the driving spot, and use every other, once. The table calls just the motionless ones still.
  Motionless means under 1% of the pattern's greatest motion. Measuring that motion, adding up the
  blend, and that the higher patterns bring no motionless one back in, are only tested.
- Each pitch that you ask for gets its own blend and its own sand, in your order. Turning a note or a
  ratio into Hz, and choosing pitches when you give none, are only tested.
- Each pitch gets as many grains as `--grains` says, poured with your `--seed`. Every grain is inside
  the outline, and none is on the rim.
- The driving spot and each weight's center are inside the outline. No weight hangs over the rim, and
  no two edges of the outline meet unless they're neighbors. Measuring the distance to the rim, and
  telling whether two edges meet, are only tested.
- No save goes to your drum file: before each one, the system has said that the two aren't one file,
  and that no ordinary file there holds the text that was read. This doesn't protect a file that's
  changed on its way down a pipe, or one that another program swaps just before the save.
- Nothing is saved until every output's place has been tried, and none was found to be your drum file.
  The refusal's words and exit code are only tested.
- No file is changed but the tuned drum and those that you name after `-o` and `--sound`. The tuned drum
  is saved only for a drum with a range and a picture that ends in `.svg`. It goes in the picture's
  folder, under the picture's name with `.tuned.drum` for `.svg`. Finding that folder, which Stet's
  library does, and that the tuned drum is saved whenever it should be, are only tested.
- In the tuned drum's text, a line with no range is unchanged. In a line with one, only the range is
  replaced, by its choice. Splitting the text into lines and joining them, finding the ranges, and
  writing a choice's digits are only tested.
- A tap has 3 seconds of samples. It's refused as having no sound just when no pattern that moves at
  the driving spot is below 22,050 Hz.
- The results are for your drum, with one choice from each range and nothing else changed. How good
  the choice is, and that it's the one that the search found, are only tested.
- Each aim gets its own verdict, in your order. It's `unsure` just when its pattern's waves are under 18
  grid steps long, as they are for any that's warned of. It's `met` just when it isn't `unsure` and the
  rounded miss is 5 cents or less either way. Working out the cents, and measuring the waves, are only
  tested. The miss goes by the pitches in the table, so it leaves out what's left of the grid's error:
  an aim that's `met` can still be `missed` on a finer `--grid`.

**Checked on every run**

It's proved that neither check can be skipped.

- Patterns go from the lowest pitch upward, and none repeats another, even upside down. It's proved
  that the table lists the first of them, each once and in order. That the check knows a repeat when
  it sees one is only tested.
- Each chosen amount is one of its range's choices. Working out the choices from the ends that you
  wrote is only tested.

**Only tested**
- The pitches: against theory for circles, rectangles, a heavy weight and the tabla's two layers,
  and against published values for the two drums that can't be told apart by ear.
- That no pattern is skipped: against a count that doesn't use the solver, on small grids. That
  count shares the grid, so it can't see a pattern that the grid is too coarse for.
- That a pitch with no warning is within 3% of theory: on a round drum, with weights of many sizes
  in its middle. Of several weights, the warning goes by the one that's heaviest for its size.
  On the same drum, a pitch whose aim isn't `unsure` is within 10 cents of theory.
- That just the rings of a centered `circle` move, and that none of them is dropped: against theory,
  with paste of many sizes, on many grids.
- The regions of a `circle` whose weights are at 0 0: against theory, with paste of many sizes, on many
  grids. For a few such drums, the patches in the picture's drawings are counted too.
- That the sand goes by the whole motion: against theory on a round drum, and on small grids against
  a solution that uses no patterns, for random outlines, weights, drives and pitches.
- The tuning's promise, on random drums and aims. On small ranges and grids, the choice is also
  compared with trying every one. A script times three layers of nearly one width.
- That the saved drum, or the chosen lines copied into the file, give the same misses, tables, sand
  and sound.
- The ratios, the counts of regions, the blends, that sand gathers on its own pitch's still lines, and
  that each seed pours it another way.
- The picture: that it's upright and to scale, with the right captions, shapes and dimming, that it
  warns just when the table does, and that the tuning's lines are clear of all else. Where Chromium is
  installed, a script also checks that every grain shows in it, at its own place.
- The sound: each pattern's pitch, how loud it is, and how it fades.
- That a picture's name is refused just if it ends as a PPM's, PNG's, JPEG's or PDF's does.
- That a link doesn't hide the drum file from its check, that no output replaces another, and that a
  run never leaves half a picture or half a tuned drum.
