# Notes

## Open questions
- **Should a pattern that barely moves at the driving spot stay out of the sand?** Rules 3 and 5 clash
  for a drive within a millimeter or two of the rim, where even the lowest pattern has under 1% of its
  motion. Rule 3 comes first, as the ticket says, so there the sand can still show a false line.

## Rules that must always hold
1. Patterns are listed from the lowest pitch upward.
2. No pattern is listed twice. Independent patterns at one pitch are different, and both are listed.
3. A pattern that is motionless at the driving spot is left out of the blend, and one that really
   moves there is never dropped. Motionless means under 1% of the pattern's greatest motion.
4. Every grain of sand that I pour appears inside the outline.
5. The pitches are those of my drum, with none skipped, and the sand lies where its skin is still, at
   any pitch that I ask for.
6. A run never writes over my drum file, and changes no file but its outputs. Any ordinary file that
   holds the very text that was read counts as my drum file.
7. The picture warns me exactly when the table does.
8. If I copy the chosen lines into my drum file and run it again, I get the very same misses, tables,
   sand and sound.
9. Every chosen amount is within its range, and nothing else about my drum is changed.
10. An aim reads `met` only if the drum that's shown meets it, and that pattern's waves are at least 18
    grid steps long, measured as for the warning. So it has no warning either.
11. Run with the same options, the saved drum gives the very same misses, tables, sand and sound.
12. The saved drum differs from my drum file only where I wrote a range.

## Other rules
- Of patterns with exactly one pitch, the first is turned to have all the motion at the driving
  spot. Pitches within 0.1% are marked as the same, and get one picture between them by default.
- A `circle` with its drive and every weight at 0 0, to the micrometer, moves only in its patterns of
  rings. Where the grid mixes rings with another pattern, the rings are listed at the pitch of the mix
  that had the most of them. So its pitches are the same wherever it's driven. An `ellipse` whose width
  and height are the same number is a `circle`.
- On any `circle` with every weight at 0 0, the grid's mixes of patterns are parted in the same way,
  wherever it's driven. So of two patterns at nearly one pitch, either may be listed first. The regions
  and the drawing of one that isn't warned of are those of the true pattern, found along the radius.
- A region is moving if it isn't motionless, by the same 1%. On other drums, two that are joined only by
  a bridge with under a tenth of the weaker one's motion count as two, as the sand shows them.
- Half as many patterns again as are listed, and four more, are solved for and blended, with up to
  five others at the same pitch as the last. So a blend may name one that isn't listed.
- The sand also gets all the patterns above the solved ones. They count together, each by its motion
  at the driving spot, however slight, so rule 3 is about the solved ones. They have no part in the
  printed shares or the sound.
- Every pitch is drawn as if the drive were turned up to the same widest swing of the solved patterns,
  so that the sharp peak at the driving spot doesn't blur the lines. If none of those moves there, it
  goes by the whole motion. A drive within 1% of a grid step of the rim moves no higher pattern.
- The skin's loss factor is 0.004, for both the blend and the sound. The sound lasts 3 seconds, and
  is refused if no driven pattern is below 22,050 Hz.
- In the sound, a pattern is as loud as the square of its motion at the driving spot, over the mass
  that it moves.
- A slit parts the skin however thin it is: neither the drive nor a weight acts across it.
- The rim is a still line too, so sand gathers along it. A grain's center is what's inside, and the
  part of its dot that would overlap the hoop is cut off.
- An outline is one closed line that doesn't touch itself, so it has no holes. The driving spot and
  the whole of each weight have to be inside it.
- A point that's given twice in a row, or both first and last, counts once. It's a corner if either
  line says so.
- Places are rounded to a micrometer, and lie within 100 m of 0 0 along each axis. Sizes, masses,
  densities and tensions are from 0.001 to 1,000,000. Both ranges are there for the arithmetic.
- A drum is refused if the grid can't resolve it: a mean width under two grid steps, fewer than 25
  points for each pattern solved, or weights so heavy that rounding would spoil the lowest pitch.
- A listed pattern gets a warning if its waves are less than about eight grid steps long where the
  skin is heaviest: at the center of a weight, or on bare skin if there's none. So a weight that's too
  small and heavy for the grid isn't refused. Rule 5, and the rule that just rings move, can't be
  relied on from that pattern up.
- The picture is saved first, then the tuned drum, and then the sound. If one is refused or can't be
  saved, the run ends there, and those before it stay. None may replace another. Only the refusal to
  replace the drum file comes before them all, and before any tuning.
- An output isn't saved over a file of the drum file's size that can't be read, since it may be a copy.
- A drum with a range, whose picture is `NAME.svg` in any case of letters, is saved beside it as
  `NAME.tuned.drum`, whatever the verdicts. It replaces an earlier one, and is never left half written.
  No other run writes or removes such a file.
- The tuned drum isn't saved through a symbolic link at its name, since you didn't name the file that
  the link leads to. The run fails instead.
- A note's octave goes with its letter, so `Cb4` is `B3`, and `B#3` is `C4`.
- The choice has the least sum of squared misses, before they're rounded. Two choices tie if the
  square roots of their sums are within a billionth of a cent, and then the one with less paste in all
  is taken. A warning plays no part in the choice.
- Three weights may have a range, however many have none. Ten times the skin's mass is a limit for
  each range, and goes by its heaviest choice.
- A range with one choice in it still counts as a range. One with three dots, as in `0...5`, is
  refused, since it could be read in two ways.
- A mistake in the drum file is reported before a mistake in how the aims fit it. A pitch after `-p`
  that's too high is only found once the drum is tuned.
