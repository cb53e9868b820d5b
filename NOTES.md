# Notes

## Rules that must always hold
1. Patterns are listed from the lowest pitch upward, and none is listed twice. Independent patterns at
   one pitch are different, and both are listed.
2. A pattern that is motionless at the driving spot is left out of the blend, even with the drive beside
   the rim, and one that really moves there is never dropped. Motionless means under 1% of the pattern's
   greatest motion.
3. Every grain of sand that I pour appears inside the outline.
4. The pitches are those of my drum, with none skipped, and the sand lies where its skin is still, at
   any pitch that I ask for. Where this clashes with rule 2, rule 2 comes first.
5. A run never writes over my drum file, and changes no file but its outputs. Any ordinary file that
   holds the very text that was read counts as my drum file.
6. The picture warns me exactly when the table does.
7. The tuned drum, both as it's shown and as it's saved, differs from my drum file only where I wrote a
   range, and each chosen amount is within its range.
8. With the same options, the saved drum gives the very same misses, tables, sand and sound. So does my
   drum file, if I copy the chosen lines into it.
9. An aim reads `met` only if the drum that's shown meets it, and that pattern's waves are at least 18
   grid steps long, measured as for the warning. So it has no warning either.

## Other rules

### The drum file
- An outline is one closed line that doesn't touch itself, so it has no holes.
- A point that's given twice in a row, or both first and last, counts once. It's a corner if either
  line says so.
- Places are rounded to a micrometer, and lie within 100 m of 0 0 along each axis. Sizes, masses,
  densities and tensions are from 0.001 to 1,000,000. Both ranges are there for the arithmetic.
- A slit parts the skin however thin it is: neither the drive nor a weight acts across it.
- A drum is refused if the grid can't resolve it: a mean width under two grid steps, fewer than 25
  points for each pattern solved, or weights so heavy that rounding would spoil the lowest pitch.

### Patterns
- Half as many patterns again as are listed, and four more, are solved for and blended, with up to
  five others at the same pitch as the last. So a blend may name one that isn't listed.
- Of patterns with exactly one pitch, the first is turned to have all the motion at the driving
  spot. Pitches within 0.1% are marked as the same, and get one picture between them by default.
- On a `circle` with every weight at 0 0, to the micrometer, patterns that the grid has mixed are parted
  again. Each is listed at the pitch of the mix that had the most of it, so of two at nearly one pitch,
  either may come first. The pitches are the same wherever that drum is driven.
- A region is moving if it isn't motionless, by the 1% of rule 2. Where regions are counted on the grid,
  two that are joined only by a bridge with under a tenth of the weaker one's motion count as two, as
  the sand shows them.
- A listed pattern gets a warning if its waves are less than about eight grid steps long where the
  skin is heaviest: at the center of a weight, or on bare skin if there's none. So a weight that's too
  small and heavy for the grid isn't refused, but rule 4 can't be relied on from that pattern up.

### Sand and sound
- The patterns above the solved ones count together in the sand, each by its motion at the driving spot,
  however slight, so rule 2 is about the solved ones. They have no part in the sound, and a drive within
  1% of a grid step of the rim moves none of them.
- Every pitch is drawn as if the drive were turned up to the same widest swing of the solved patterns,
  so that the sharp peak at the driving spot doesn't blur the lines. If none of those moves there, it
  goes by the whole motion.
- A grain's center is what's inside the outline. The part of its dot that would overlap the hoop is cut
  off.
- The skin's loss factor is 0.004, for both the blend and the sound.
- In the sound, a pattern is as loud as the square of its motion at the driving spot, over the mass
  that it moves.

### Tuning
- A note's octave goes with its letter, so `Cb4` is `B3`, and `B#3` is `C4`.
- The choice goes by the misses before they're rounded, and a warning plays no part in it. Two choices
  tie if the square roots of their sums of squares are within a billionth of a cent, and then the one
  with less paste in all is taken.
- Weights with no range don't count toward the three that may have one. Ten times the skin's mass is a
  limit for each range, and goes by its heaviest choice.
- A range with one choice in it still counts as a range. One with three dots, as in `0...5`, is
  refused, since it could be read in two ways.

### Refusals and saving
- A mistake in the drum file is reported first, then one in how the aims fit it, and then an output that
  would replace the drum file. All three come before any tuning. A pitch after `-p` that's too high is
  only found once the drum is tuned.
- The picture is saved first, then the tuned drum, and then the sound. If one is refused or can't be
  saved, the run ends there, and those before it stay.
- An output isn't saved over a file of the drum file's size that can't be read, since it may be a copy.
- The tuned drum isn't saved through a symbolic link at its name, since you didn't name the file that
  the link leads to. The run fails instead.
