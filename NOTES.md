# Notes

## Open questions
- **Do two patterns at one pitch count as one listed twice?** A round or square drum has pairs of
  independent patterns that share a pitch, such as a left-right and a front-back seesaw. Both are
  listed, since any weight pulls them apart. "Twice" is taken to mean the same motion.
- **How still is "motionless"?** A grid never gives an exact zero, so it's taken to mean less than
  1% of the pattern's greatest motion.

## Rules that must always hold
1. Patterns are listed from the lowest pitch upward.
2. No pattern is listed twice.
3. A pattern that is motionless at the driving spot is left out of the blend.
4. Every grain of sand that I pour appears inside the outline.
5. The pitches are those of my drum, with none skipped, and the sand lies where its skin is still.
6. A run never writes over my drum file.
