# Reviews

## 2027-01-09, of 12a900c
I called the package from outside, and compared it with a decoder that I wrote from README.md alone. I tried every shape, frequencies at both ends of their range, limits at a report's very length, ties, rooms with echoes, groups with an odd member, and columns turned through many phases. In 750 searches the chosen report was always the best of the 56, and its bits, padding, matrices and loss agreed with mine. README.md's example runs as shown, and no guard in the package is left unproved.

### Bugs, both since fixed
1. **One odd frequency in the middle of a group takes the signal from all the others.** Take 2 antennas, 1 stream and frequencies 0 to 63, all with the column (1, 0), except that frequency 32 has (0.01, 1). Code them with 8-bit tilts in groups of 64. NOTES.md says that the group gets its members' mean, which loses 0.07 dB, and that's what is lost if the odd one is frequency 31. The program loses 5.5 dB, and 18 dB if the odd column is (0, 1). `encode` does it too: for 4 × 2, with the two streams swapped at frequency 32 alone, a limit of 64 bits loses 2.6 dB where 0.1 dB fits, and 32 bits lose 11.4 dB where 2.6 dB fits.
2. **A real column with a weak entry loses twice as much at some phases.** Take the column (0.02, 0.6, 0.8), with 1-bit tilts. Rule 6 says that turning it changes nothing, and NOTES.md says that multiples of 22.5° are kept clear of the steps' edges. As given it loses 0.41 dB, and turned by 48° it loses 0.87 dB. About 1 in 10 random real matrices of 4 × 2 changes its report within 8 turns.

### For the owner
- **Rule 6 isn't exact.** Over 8 turns at 1 to 3 bits, 0.3% to 1.8% of random 4 × 2 matrices changed their report, and 9% to 35% of 8 × 8 ones. The loss at one frequency moved by up to 0.45 dB at 1 bit, and 0.04 dB at 3. A first entry that's just 1/256 long moved it by 0.6 dB. Exact quarter turns changed nothing.
- **A group's mean is weighted,** by how closely each member agrees with the one that they're lined up with. It isn't quite the best direction. In rooms whose directions change quickly, a group of 64 lost up to 1.7 dB more than the best would, and 0.35 dB after the first fix. A contrived pair of 4 × 4 matrices loses 0.5 dB more than if one of the two were sent.
- **A report has no checksum, and doesn't name its layout.** A flipped bit, or another layout whose reports are as long, gives wrong directions without warning. That's safe only if the radio's frame has its own check.

## 2027-01-09, of 791b1b0
I called the package from outside, and compared it with a decoder, a loss and a filling that I wrote from README.md alone. I tried 5,498 bands of every shape, with gaps, ties, up to 90% blanks and frequencies at both ends of their range. The refusals and losses agreed with mine, blanks gave the reports of copies made by hand, and `encode` chose the best of the 56. In 2,382 small bands, `encode_adaptive` chose the best of every map and precision. I also tried matrices built from known reports, faint antennas, turned columns, rooms with echoes, 60,000 made-up reports, extreme limits and sizes, and the largest layout. There `encode_adaptive` took 10 s, where README.md has 5.4 s. Nothing panicked, and README.md's three examples run as shown.

### Bug
1. **A decoded entry can be more than 0.0003 from the formula's,** which README.md rules out. It's far too small to cost signal, but would trip someone who checks their own decoder against this one. Take 8 antennas, 8 streams and one frequency, where streams 0 to 7 use only antennas 2, 5, 3, 6, 4, 7, 0 and 1, each with the entry 16,384. Code it at precision 4 and width 1. By the formula, the report gives stream 7 at antenna 1 the entry 14,762.5 + 5,310.7i, so the answer should be within 4.9 of that. `decode` gives 14,768 + 5,313i, which is 6.0 away, or 0.00036. About 1 in 200 such matrices is over. The most that I saw was 0.00038, for 8 × 8 at precision 6 with every phase code 72 and every tilt code 63.

### For the owner
The first three have 2 antennas and 1 stream, with A for (1, 0) and B for (0, 1).
- **A long run of blanks still gets the whole band refused.** With frequencies 0 to 241, of which 0 to 63 are blank, the answer is "stream 0 at frequency 0 isn't of unit length". With one blank fewer there's a report. The ticket sets no distance, and this is NOTES.md's open question.
- **That refusal doesn't keep rule 2, as a filled blank passes its matrix on to its group.** Let frequencies 0 to 33 have A, 34 to 158 be blank, and 159 to 191 have B. With 100,000 bits, both searches steer frequency 127 by A, which was measured 94 away, though B was measured 32 away. The loss is told as 0.00004 dB. It can reach a measured frequency too, and then the loss shows it: with A, A, blank, blank and B at −10, 0, 60, 61 and 123, width 64 steers 123 by A. Rule 9 requires this of a given width, so rules 2 and 9 can't both hold as they're worded.
- **Blanks can outvote measurements.** Let frequencies 0 to 9 have A, 10 have B, and 11 to 63 be blank. At 16 bits, both searches lose 6.8 dB, where a report as long loses 0.45 dB if 11 to 63 are left out of the layout. At 152 bits, `encode` loses 0.41 dB against 0.00004 dB. The ticket asks for this, but one bad measurement at the edge of the interference then counts many times.
- **The loss says nothing of the signal at a blank.** In 40 rooms with 4 × 2, 242 frequencies and 3,000 bits, `encode` told of 0.003 dB on average. The whole band lost the same with 8 blanks in a row, but 0.037 dB with 60.
- **A turn can cost far more than the 1.1 dB that README.md has seen,** at the edge between two typical members. Give three frequencies the columns (0, 5,180, 15,544), (16,384, 0, 0) and (0, 16,384, 0), at precision 8 and width 4. Turning the first by 1° takes the middle one's loss from 0 to 55 dB, and the group's from 4.77 to 3.85 dB. I had to aim for that edge. In 34,000 groups from rooms, a turn moved a group's loss by 0.39 dB at most.
- **A group's mean can do worse than one member's own matrix,** by 1.4 dB for four 5 × 4 matrices that I searched for. In those rooms it was 0.19 dB at most.
