# Reviews

## 2027-01-09, of 12a900c
I called the package from outside, and compared it with a decoder that I wrote from README.md alone. I tried every shape, frequencies at both ends of their range, limits at a report's very length, ties, rooms with echoes, groups with an odd member, and columns turned through many phases. In 750 searches the chosen report was always the best of the 56, and its bits, padding, matrices and loss agreed with mine. README.md's example runs as shown, and no guard in the package is left unproved.

### Bugs, both since fixed
1. **One odd frequency in the middle of a group takes the signal from all the others.** Take 2 antennas, 1 stream and frequencies 0 to 63, all with the column (1, 0), except that frequency 32 has (0.01, 1). Code them with 8-bit tilts in groups of 64. NOTES.md says that the group gets its members' mean, which loses 0.07 dB, and that's what is lost if the odd one is frequency 31. The program loses 5.5 dB, and 18 dB if the odd column is (0, 1). `encode` does it too: for 4 × 2, with the two streams swapped at frequency 32 alone, a limit of 64 bits loses 2.6 dB where 0.1 dB fits, and 32 bits lose 11.4 dB where 2.6 dB fits.
2. **A real column with a weak entry loses twice as much at some phases.** Take the column (0.02, 0.6, 0.8), with 1-bit tilts. Rule 6 says that turning it changes nothing, and NOTES.md says that multiples of 22.5° are kept clear of the steps' edges. As given it loses 0.41 dB, and turned by 48° it loses 0.87 dB. About 1 in 10 random real matrices of 4 × 2 changes its report within 8 turns.

### For the owner
- **Rule 6 isn't exact.** Over 8 turns at 1 to 3 bits, 0.3% to 1.8% of random 4 × 2 matrices changed their report, and 9% to 35% of 8 × 8 ones. The loss at one frequency moved by up to 0.45 dB at 1 bit, and 0.04 dB at 3. A first entry that's just 1/256 long moved it by 0.6 dB. Exact quarter turns changed nothing.
- **A group's mean is weighted,** by how closely each member agrees with the one that they're lined up with. It isn't quite the best direction. In rooms whose directions change quickly, a group of 64 lost up to 1.7 dB more than the best would, and 0.35 dB after the first fix. A contrived pair of 4 × 4 matrices loses 0.5 dB more than if one of the two were sent.
- **A report has no checksum, and doesn't name its layout.** A flipped bit, or another layout whose reports are as long, gives wrong directions without warning. That's safe only if the radio's frame has its own check.
