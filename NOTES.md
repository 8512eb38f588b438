# Notes

## Open questions
- **Does padding count against the bit limit?** We say yes. A driver sends whole bytes, so a limit of 101 bits allows 12 bytes.
- **What is "signal strength lost"?** We take the share of a stream's power that misses its ideal direction, averaged over all streams and active frequencies. The receiver gives directions and no gains, so a weak stream counts as much as a strong one.
- **Who knows which frequencies are active?** We assume that both ends do, along with the numbers of antennas and streams, so a report spends no bits on them.
- **How exactly can a column's phase be removed (rule 6)?** Turning a column rounds its entries anew, so an angle that's within that rounding of a step's edge can fall on either side, and change the report and its loss. No rounding can avoid having edges. We keep silent antennas and multiples of 22.5° clear of them, and accept the rest. At 1 to 3 bits, up to 2 in 100 random matrices of 4 × 2 change within 8 turns, and 10 to 35 in 100 of 8 × 8. We've seen that move one frequency's loss by 0.5 dB at 1 bit, and by 0.04 dB at 3. The length at which an entry falls silent is such an edge too, and so are the limits that pick a group's typical member.

## Rules that must always hold
1. A report is never longer than my bit limit, and I'm refused only if no setting fits.
2. Each of my active frequencies gets exactly one matrix, and shares it only with its neighbors.
3. Whatever report arrives, the directions that I steer with are perpendicular and of unit length, within the stated tolerance.
4. No tested setting that fits would have lost less of my signal.
5. The matrices and the loss that I'm told of are those that the other end gets from the report.
6. A phase that makes no difference to the steering makes none to my signal.
7. Bad matrices and malformed reports are refused, and never crash my driver.

## Other rules
- If two settings lose the same, the shorter report wins, then the narrower groups, and then the lower precision.
- A group's matrix is a mean of its members. Each column is lined up in phase with a typical member's, and counts in proportion to its overlap with that one.
- The typical member is the middle one, or the upper of two. But if the group has three members or more, and that one would deliver under 59% of some stream, it's the member that would deliver the most in all. A near tie goes to the one that was tried first, starting with the middle one.
- Columns that aren't perpendicular are accepted. Earlier streams keep their directions, later ones give way, and the loss counts the difference.
- An entry that's shorter than 1/256 counts as silent, and is sent with a phase of 0. Phases are measured from a column's first entry that isn't silent.
- An angle that's within 0.09° of a multiple of 22.5° counts as that multiple. For an entry shorter than 1/4, that reach grows as the entry shrinks, to 5.6° at 1/256. If the multiple is the edge of a step, it takes the step above.
- A column counts in the loss in proportion to its squared length.
- Bad matrices are reported before a limit that's too small.
- A report's padding bits are ignored, but a spare byte is refused. There's no checksum, so a flipped bit, or another layout whose reports are as long, gives wrong directions.
