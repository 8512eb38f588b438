# Notes

## Open questions
None.

## Rules that must always hold
These hold for even and uneven reports alike.
1. A report is never longer than my bit limit, with its map and padding counted, and I'm refused only if no report fits.
2. Each of my active frequencies gets exactly one matrix, and shares it only with its neighbors. So a measured frequency is steered only by measurements less than 64 away, and a blank is only filled from less than 64 away. The exception is a group of only blanks, whose guess may draw on a measurement up to 126 away.
3. Whatever report arrives, the directions that I steer with are perpendicular and of unit length, within the stated tolerance.
4. No tested report that fits would have lost less of my signal, so a larger limit never costs me any. `encode` tests the 56 even reports, and `encode_adaptive` every uneven one too.
5. The groups, the matrices and the loss that I'm told of are those that the other end gets from the report.
6. A column's phase makes no difference to my signal, except where rounding its entries carries an angle or a choice over an edge.
7. Bad matrices, sizes that no map gives and malformed reports are refused, and never crash my driver.
8. A blank, which is a matrix of zeros, adds nothing to the loss that I'm told: neither to the power lost nor to the power possible.
9. In a group with a measurement, blanks make no difference to the angles: it gets exactly those of a group of just its measured members. A group of only blanks gets those of the matrices that fill them, each from the nearest measured frequency, or the lower of two.
10. A stream that's perpendicular to all the others loses only what rounding and sharing cost it, even when they repeat each other.

## Other rules
- If two reports lose the same, the shorter one wins, and then an even one. Between even ones, the narrower groups win, and then the lower precision. Between uneven ones, fewer groups win, and then the lower precision.
- If two maps still tie, the cuts go as low in the band as they can. The lowest group of width 64 gets as many of them as it can, then the next, and so on. Within a group that's cut, the lower half gets as many as it can.
- A group's matrix is a mean of its own members alone, so the same members and precision give the same angles in either kind of report. Here and below, blanks only count as members in a group that has nothing else. Each column is lined up in phase with a typical member's, and counts in proportion to its overlap with that one.
- The typical member is the middle one, or the upper of two. But if the group has three members or more, and that one would deliver under 59% of some stream, it's the member that would deliver the most in all. A near tie goes to the one that was tried first, starting with the middle one.
- Columns that aren't perpendicular are accepted. Earlier streams keep their directions, later ones give way, and the loss counts the difference. But a repeat, which has less than 1/16 of its length outside the earlier streams' directions, gives way to every stream that isn't one.
- In a group, a stream is a repeat if it's one in the typical member or in the mean, unless no member has two columns that overlap by more than 1/8. It keeps what the others leave of its mean, if that's 1/16 or more. Otherwise, if a stream that isn't a repeat comes after it, it gets what they leave of the highest antenna that has that much free.
- An entry that's shorter than 1/256 counts as silent, and is sent with a phase of 0. Phases are measured from a column's first entry that isn't silent.
- In the first column, an angle that's within 0.09° of a multiple of 22.5° counts as that multiple. For an entry shorter than 1/4, that reach grows as the entry shrinks, to 5.6° at 1/256. If the multiple is the edge of a step, it takes the step above.
- In a later column, the angle is found once the earlier rotations are undone, and has their noise too. So the reach there is 0.24°. It grows to 0.48° as the shortest entry so far shrinks from 1/16 to 1/32, and for a shorter entry's own angles to 2.25° at 1/256.
- Streams count alike in the loss, however weak they are. A column counts in proportion to its squared length.
- Bad matrices are reported before a limit that's too small, or sizes that no map gives.
- A refusal names the first column that's of the wrong length, or the first blank that can't be filled, whichever is lower. Any matrix that isn't a blank counts as measured, so a bad one is named itself, and not the blanks that it would have filled.
- A report's padding bits are ignored, but a spare byte is refused. The radio's frame supplies the checksum, so here a flipped bit, or another layout whose reports are as long, can give wrong directions.
