# Reviews

## 2027-01-09, of 12a900c
I called the package from outside, and compared it with a decoder that I wrote from README.md alone. I tried every shape, frequencies at both ends of their range, limits at a report's very length, ties, rooms with echoes, groups with an odd member, and columns turned through many phases. In 750 searches the chosen report was always the best of the 56, and its bits, padding, matrices and loss agreed with mine. README.md's example runs as shown, and no guard in the package is left unproved.

### Bugs, both since fixed
1. **One odd frequency in the middle of a group takes the signal from all the others.** Take 2 antennas, 1 stream and frequencies 0 to 63, all with the column (1, 0), except that frequency 32 has (0.01, 1). Code them with 8-bit tilts in groups of 64. NOTES.md says that the group gets its members' mean, which loses 0.07 dB, and that's what is lost if the odd one is frequency 31. The program loses 5.5 dB, and 18 dB if the odd column is (0, 1). `encode` does it too: for 4 × 2, with the two streams swapped at frequency 32 alone, a limit of 64 bits loses 2.6 dB where 0.1 dB fits, and 32 bits lose 11.4 dB where 2.6 dB fits.
2. **A real column with a weak entry loses twice as much at some phases.** Take the column (0.02, 0.6, 0.8), with 1-bit tilts. Rule 6 says that turning it changes nothing, and NOTES.md says that multiples of 22.5° are kept clear of the steps' edges. As given it loses 0.41 dB, and turned by 48° it loses 0.87 dB. About 1 in 10 random real matrices of 4 × 2 changes its report within 8 turns.

### For the owner
- **Rule 6 isn't exact.** Over 8 turns at 1 to 3 bits, 0.3% to 1.8% of random 4 × 2 matrices changed their report, and 9% to 35% of 8 × 8 ones. The loss at one frequency moved by up to 0.45 dB at 1 bit, and 0.04 dB at 3. A first entry that's just 1/256 long moved it by 0.6 dB. Exact quarter turns changed nothing.
- **A group's mean is weighted,** by how closely each member agrees with the one that they're lined up with. It isn't quite the best direction. In rooms whose directions change quickly, a group of 64 lost up to 1.7 dB more than the best would, and 0.35 dB after the first fix. A contrived pair of 4 × 4 matrices loses 0.5 dB more than if one of the two were sent.
- **A report has no checksum, and doesn't name its layout.** A flipped bit, or another layout whose reports are as long, gives wrong directions without warning. That's safe only if the radio's frame has its own check.

## 2027-01-09, of 791b1b0
I called the package from outside, and compared it with a decoder, a loss and a filling that I wrote from README.md alone. I tried 5,498 bands of every shape, with gaps, ties, up to 90% blanks and frequencies at both ends of their range. The refusals and losses agreed with mine, blanks gave the reports of copies made by hand, and `encode` chose the best of the 56. In 2,382 small bands, `encode_adaptive` chose the best of every map and precision. I also tried matrices built from known reports, faint antennas, turned columns, rooms with echoes, 60,000 made-up reports, extreme limits and sizes, and the largest layout. There `encode_adaptive` took 10 s, where README.md has 5.4 s. Nothing panicked, and README.md's three examples run as shown.

### Bug
1. **A decoded entry can be more than 0.0003 from the formula's,** which README.md rules out. It's far too small to cost signal, but would trip someone who checks their own decoder against this one. Take 8 antennas, 8 streams and one frequency, where streams 0 to 7 use only antennas 2, 5, 3, 6, 4, 7, 0 and 1, each with the entry 16,384. Code it at precision 4 and width 1. By the formula, the report gives stream 7 at antenna 1 the entry 14,762.5 + 5,310.7i, so the answer should be within 4.9 of that. `decode` gives 14,768 + 5,313i, which is 6.0 away, or 0.00036. About 1 in 200 such matrices is over. The most that I saw was 0.00038, for 8 × 8 at precision 6 with every phase code 72 and every tilt code 63.

### For the owner
The first three have 2 antennas and 1 stream, with A for (1, 0) and B for (0, 1).
- **A long run of blanks still gets the whole band refused.** With frequencies 0 to 241, of which 0 to 63 are blank, the answer is "stream 0 at frequency 0 isn't of unit length". With one blank fewer there's a report. The ticket sets no distance, and this is NOTES.md's open question.
- **That refusal doesn't keep rule 2, as a filled blank passes its matrix on to its group.** Let frequencies 0 to 33 have A, 34 to 158 be blank, and 159 to 191 have B. With 100,000 bits, both searches steer frequency 127 by A, which was measured 94 away, though B was measured 32 away. The loss is told as 0.00004 dB. It can reach a measured frequency too, and then the loss shows it: with A, A, blank, blank and B at −10, 0, 60, 61 and 123, width 64 steers 123 by A. Rule 9 requires this of a given width, so rules 2 and 9 can't both hold as they're worded.
- **Blanks can outvote measurements.** Let frequencies 0 to 9 have A, 10 have B, and 11 to 63 be blank. At 16 bits, both searches lose 6.8 dB, where a report as long loses 0.45 dB if 11 to 63 are left out of the layout. At 152 bits, `encode` loses 0.41 dB against 0.00004 dB. The ticket asks for this, but one bad measurement at the edge of the interference then counts many times.
- **The loss says nothing of the signal at a blank.** In 40 rooms with 4 × 2, 242 frequencies and 3,000 bits, `encode` told of 0.003 dB on average. The whole band lost the same with 8 blanks in a row, but 0.037 dB with 60.
- **A turn can cost far more than the 1.1 dB that README.md has seen,** at the edge between two typical members. Give three frequencies the columns (0, 5,180, 15,544), (16,384, 0, 0) and (0, 16,384, 0), at precision 8 and width 4. Turning the first by 1° takes the middle one's loss from 0 to 55 dB, and the group's from 4.77 to 3.85 dB. I had to aim for that edge. In 34,000 groups from rooms, a turn moved a group's loss by 0.39 dB at most.
- **A group's mean can do worse than one member's own matrix,** by 1.4 dB for four 5 × 4 matrices that I searched for. In those rooms it was 0.19 dB at most.

## 2027-01-09, of 12f3318
The code is that of the last review, so I tried what that one left. I called the package from outside.
- 3,000 calls gave the same answers with AVX-512, without it, in a development build and in JavaScript. The 2,000 with no blanks gave those of 448e08f, from before the ticket, and the times for two layouts were the same within this machine's noise.
- In small bands, both searches broke 15,519 ties as NOTES.md says. All four calls named the right column in 2,726 bands with bad matrices or blanks. In 2,500 groups, the matrix was the mean that NOTES.md describes.
- A project that added the package got the same answers from 200 tasks that shared a layout as from one.
- I also tried noisy rooms with true singular vectors, 8-bit receivers, faint antennas, columns near both limits of length, and regular matrices in other orders.
- On the largest layout, `encode_adaptive` took 5.4 s and 314 MB, as README.md says, so the last review's 10 s was probably the machine. It took 7.1 s with the matrices shuffled. Nothing panicked.

### Bug
The last review's bug, about 0.0003, is still open too.
1. **In a later column, an exact multiple of 22.5° can take the step below, depending on a column's phase.** NOTES.md says that an angle within 0.09° of one takes the step above, and README.md that such angles "keep their codes at any phase". Take 6 antennas, 6 streams and one frequency, with the Fourier columns c = 2, 0, 4, 1, 3, 5, in that order. Antenna a has e^(√−1 × 60° × a × c) / √6, times 16,384 and rounded. At precision 1 and width 1, or from either search with 72 bits, the report is 01 5a 20 e5 03 56 02 0c 0a, which loses 2.14 dB. Turn the first column by 30° before rounding, and the report should be the same. It ends in 0b 0a instead, and loses 2.72 dB. The phase for column 3 and row 4 has gone from code 4 to code 3, though for the rounded entries it's 180.0006°, and both of its entries are 0.58 long. At precision 2 the loss goes from 0.52 to 0.66 dB. It's told truly each time.
   - It needs no turn. With 5 antennas and the Fourier columns 0, 4, 2, 3, the last phase is 90.003°, and at precision 1 it's sent as code 1, not 2.
   - Of the 720 orders of the 6 × 6 matrix, 30 changed their report within 8 turns. So did 6 of 3,000 real Hadamard matrices of 8 × 8, with their rows and columns shuffled. Tilts do it too: in an 8 × 7 Hadamard matrix, one of 45° changed its code.

### For the owner
- **Other angles can lose far less in a report of the same length.** README.md says only that they might lose less. For the 8 × 8 identity at 120 bits, the coder loses 7.9 dB, while `decode` gets matrices that lose 2.1 dB from 01 00 00 00 40 44 44 44 43 43 44 34 43 35 42. For the 4 × 2 identity at 32 bits, it's 2.6 dB against 1.5 dB, from 01 00 30 03. On random matrices at 1, 2 and 4 bits, trying other codes for one rotation at a time saved about 20% of the loss for 4 × 2, and 40% for 8 × 8. The format wouldn't have to change.
- **A repeated column can take all the signal from a good stream after it.** With 4 antennas, let streams 0 and 1 both use only antenna 0, and stream 2 only antenna 3. With 1,000 bits, stream 2 gets 0.004% of its power, though it's perpendicular to both, and the loss is 4.8 dB. If it uses antenna 1 or 2 instead, it keeps its signal, and the loss is 1.8 dB. NOTES.md lets later streams give way, and the loss shows it.
- **If every member of a group is odd in some stream, the typical one's oddity goes to them all.** Take the 8 × 8 identity at frequencies 0 to 63, with streams 0 and 1 swapped in the first 16, streams 2 and 3 in the next 16, and so on. At precision 8 and width 64 that loses 2.04 dB, where the identity would lose 1.25 dB. In 60 noisy rooms, a group of 64 lost at most 0.15 dB more than with each stream's best direction, made perpendicular.
