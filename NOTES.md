# Notes

## Rules that must always hold
These hold for even and uneven reports alike.
1. A report is never longer than my bit limit, with its map and padding counted, and I'm refused for lack of room only if no report fits.
2. Each of my active frequencies gets exactly one matrix, and shares it only with its neighbors, which are less than 64 away.
3. Whatever report arrives, the directions that I steer with are perpendicular and of unit length, within the stated tolerance.
4. No tested report that fits would have lost less of my signal, so a larger limit never costs me any. `encode` tests the 56 even reports, and `encode_adaptive` every uneven one too.
5. The groups, the matrices and the loss that I'm told of are those that the other end gets from the report.
6. A column's phase makes no difference to my signal, except where rounding its entries carries an angle or a choice over an edge.
7. Bad matrices, sizes that no map gives and malformed reports are refused, and never crash my driver.
8. A blank, which is a matrix of zeros, never counts as a measurement. It adds nothing to the power lost or the power possible, and a group with a measurement gets exactly the angles of just its measured members. A group of only blanks gets those of the matrices that fill them, each from the nearest measured frequency less than 64 away, or the lower of two. So a measured frequency is steered only by measurements less than 64 away, and a blank by none that's over 126 away.
9. A stream that's perpendicular to all the others loses only what rounding and sharing cost it, even when they repeat each other.

## Other rules
- If two reports lose the same, the shorter one wins, and then an even one. Between even ones, the narrower groups win, and then the lower precision. Between uneven ones, fewer groups win, and then the lower precision. If two maps still tie, the cuts go as low in the band as they can: the lowest group of width 64 gets as many of them as it can, then the next, and so on, and so does the lower half of a group that's cut.
- A group's matrix is a mean of its own members alone, so the same members and precision give the same angles in either kind of report. Each column is lined up in phase with the typical member's, and counts in proportion to its overlap with that one.
- The typical member is the middle one, or the upper of two. But if the group has three members or more, and that one would deliver under 59% of some stream, it's the member that would deliver the most in all. A near tie goes to the one that was tried first, starting with the middle one.
- In a group, a stream is a repeat if it's one in the typical member or in the mean, unless no member has two columns that overlap by more than 1/8. It keeps what the others leave of its mean, if that's 1/16 or more. Otherwise, if a stream that isn't a repeat comes after it, it gets what they leave of the highest antenna that has that much free.
- An entry that's shorter than 1/256 counts as silent, and is sent with a phase of 0. Phases are measured from a column's first entry that isn't silent.
- An angle that's within reach of a multiple of 22.5° counts as that multiple. In the first column the reach is 0.09°. For an entry shorter than 1/4, it grows as the entry shrinks, to 5.6° at 1/256. In a later column, whose angles have the noise of the earlier rotations too, it's 0.24°. That grows to 0.48° as the shortest entry so far shrinks from 1/16 to 1/32, and for a shorter entry's own angles to 2.25° at 1/256.
- Streams count alike in the loss, however weak they are. A column counts in proportion to its squared length.
- Bad matrices are reported before a limit that's too small, or sizes that no map gives. Any matrix that isn't a blank counts as measured, so a bad one is named itself, and not the blanks that it would have filled.
- A report's padding bits are ignored, but a spare byte is refused.
