# Sand on a Drumhead

Finds the vibration patterns of a stretched skin of any outline, and draws where sprinkled sand
would gather at each pitch.

    stet build -o tmp/drumhead
    tmp/drumhead examples/kidney.drum -o tmp/kidney.svg
    tmp/drumhead examples/round.drum -p 493 -p 2.8x -o tmp/round.svg
    tmp/drumhead examples/tabla.drum --sound tmp/tabla.wav

Every run prints the natural patterns, and then what's blended at each pitch:

    $ tmp/drumhead examples/round.drum -n 6
    pattern  ratio     Hz  regions  at the drive
          1  1.000  231.0        1  moves
          2  1.593  368.0        2  moves
          3  1.593  368.0        2  still         same pitch as 2
          4  2.135  493.1        4  moves
          5  2.135  493.2        4  moves         same pitch as 4
          6  2.295  530.0        2  moves

    driven at Hz  ratio  strongest patterns
           231.0  1.000  1 (100%)
           368.0  1.593  2 (100%)
           493.1  2.135  4 (52%), 5 (47%)
           530.0  2.295  6 (100%)

| Option | What it does |
|-|-|
| `-o FILE` | Saves an SVG of the sand at each pitch, with a drawing of each pattern below. |
| `--sound FILE` | Saves a WAV of a tap on the driving spot. |
| `-p PITCH` | Drives the skin at `440` Hz, or at `1.59x` its lowest pitch. Repeat it for more. Without it, you get each listed pitch that the drive can sound. |
| `-n N` | Lists N patterns (12). Raise it to ask for a pitch above them. |
| `--grid POINTS` | Lays about this many points over the skin (10,000). More is slower and more exact. |
| `--grains N` | Pours N grains for each pitch (9,000). |
| `--seed N` | Pours them another way. The same seed gives the same picture. |

It exits with 1 for a drum or a request that it refuses, 2 for a wrong option or a file that it can't
read, and 3 for output that it can't write.

## The drum file

Lengths are in millimeters, y points up, and `#` starts a comment. A drum needs one outline and one
`drive`.

| Line | Meaning |
|-|-|
| `circle DIAMETER`, `ellipse WIDTH HEIGHT`, `rectangle WIDTH HEIGHT` | A ready-made outline, centered on 0 0. |
| `corner X Y`, `curve X Y` | The next point of an outline of your own, which has a corner there or passes through smoothly. Mix them freely. The last joins the first. |
| `drive X Y` | The spot where the skin is driven. |
| `weight X Y GRAMS [WIDTH]` | A round patch of putty or paste, 25 mm wide unless you say. Any number of them. |
| `skin GRAMS_PER_SQUARE_METER` | 260 unless you say. |
| `tension NEWTONS_PER_METER` | 3000 unless you say. |

## How far to trust it

The skin is an ideal one, evenly stretched, with no stiffness and no air around it. A real drum
sounds lower, most of all in its first few patterns. On the usual grid, a round drum's first dozen
pitches are within 0.1% of theory. Sharp inward corners and tiny weights are less exact, so see how
much a finer `--grid` changes them.

**Proved**
- A blend's list of patterns has none that is motionless at the driving spot, and has every other
  that was solved for. Measuring the motion there, and adding up the list, are only tested.
- When the sand has settled, there are as many grains as were poured, and each passes the outline's
  test of "inside". That test itself, and writing the grains into the SVG, are only tested.

**Checked on every run**
- The solver's patterns go from the lowest pitch upward, and none repeats another, even upside down.
  It's proved that this check can't be skipped. Printing them in that order is only tested.

**Only tested**
- The pitches, with none skipped: against theory for circles, rectangles and a heavy weight, and
  against published values for the two drums that can't be told apart by ear.
- The counts of regions, the blends, that sand gathers on the still lines, and the sound.
- That a run never writes over the drum file, and never leaves half a picture.
