# steering
A reference coder for the steering feedback of an invented radio with 2 to 8 antennas. The receiver has a small complex matrix for each frequency, whose columns are the best directions to steer its streams in. This package drops each column's phase, breaks the matrices into rotations in fixed point, and picks how finely to round the angles and how many neighboring frequencies share them. It returns a packed report, the matrices that the other end will get, and the signal strength that they lose.

## Using it
Add this folder to your project with `stet add DIR radio/steering`.

```stet
import radio/steering { Complex, Layout }

fn main() {
  // Both ends know the layout. Frequency 0 isn't active here.
  layout = Layout.new(antennas: 2, streams: 1, frequencies: [-2, -1, 1, 2])

  // A matrix for each active frequency, a column at a time. 16,384 stands for 1.
  matrices = [
    Complex { re: 13_107 }, Complex { im: 9830 },
    Complex { re: 13_000 }, Complex { im: 9972 },
    Complex { im: 9830 }, Complex { re: 13_107 },
    Complex { im: 9972 }, Complex { re: 13_000 },
  ]

  feedback = steering.encode(layout, matrices, bit_limit: 32)
  Console.print("{feedback.report.size} bytes: {feedback.setting}")
  Console.print("{feedback.loss.decibels().to_fixed(3)} dB lost")

  // At the transmitter.
  decoded = steering.decode(layout, feedback.report)
  Console.print("{decoded == feedback.matrices}")
}
```
```text
4 bytes: 5-bit tilts, 7-bit phases, groups of 2
0.002 dB lost
true
```

| Call | What it does | It fails with |
|-|-|-|
| `Layout.new(antennas, streams, frequencies)` | Describes the link. List the active frequencies' numbers in rising order, and keep the layout for later reports. | `BadLayout` |
| `encode(layout, matrices, bit_limit)` | Makes the report for the setting that loses the least, of those that fit. | `BadMatrices`, or `NoRoom` with the bits that would do |
| `encode_with(layout, matrices, setting)` | Makes the report for one setting. | `BadMatrices` |
| `decode(layout, report)` | Returns a matrix for each active frequency. | `BadReport` |
| `report_bits(layout, setting)` | Says how long a setting's reports are. | |

- **Settings.** There are 56: tilts of 1 to 8 bits, with phases of two bits more, in groups that are 1, 2, 4, 8, 16, 32 or 64 frequencies wide.
- **Input.** Each column's squared length has to be within 1/16 of 1.
- **Tolerance.** A decoded column's squared length is within `tolerance`, which is 0.006, of 1. Its inner product with another column is within 0.006 of 0.
- **Loss.** `loss.fraction()` is the share of the power that misses the given directions, over all streams and frequencies. It counts both sharing and rounding.

demo/main.stet codes a made-up room under ever tighter limits. Build it with `stet build demo/main.stet -o tmp/demo`, and run tmp/demo.

## The report
Fields are packed from the lowest bit of each byte, and the last byte is padded with zeros.

| Bits | Field |
|-|-|
| 4 | The precision p, from 1 to 8 |
| 4 | The base-2 logarithm of the groups' width, from 0 to 6 |
| p + 2, then p | A phase and a tilt, for each group, each column `i`, and each row `j` below row `i` |

A group begins at the lowest active frequency that's left, and takes all that are less than the width above it. The code c stands for the angle (c + ½) π / 2^(p + 1). To decode a group, start with the first columns of the identity matrix, and apply its rotations from the last to the first:

    row i, row j = cos(tilt) row i − sin(tilt) row j,  e^(√−1 phase) (sin(tilt) row i + cos(tilt) row j)

## What's proved
These hold for every layout, matrix and report, unless memory runs out. The claims are in steering.stet and coder/layout.stet, and their lemmas in coder/proofs/.
- **The limit.** A report fits its bit limit, padding included. `encode` refuses only the wrong number of entries, a column that's too long or short, and a limit that no setting fits. `NoRoom` gives the least limit that would do.
- **Groups.** Every active frequency is in exactly one group, and the groups are as described above. `decode` gives each frequency the matrix that its own group's bits describe, by the whole-number arithmetic in coder/model.stet.
- **The tolerance.** Whatever report `decode` accepts, each column's squared length is within 0.006 of 1, and its inner product with another is within 0.006 of 0.
- **The loss.** The matrices that you're given with a report are those that `decode` gets from it, and the loss is theirs. In units of 2^-32, `loss.lost` adds up |v|² |w|² − |v·w|² for each given column v and returned column w, rounded down at each frequency. `loss.possible` adds up |v|².
- **The choice.** `encode_with` makes one report for each of the 56 settings. Of those that fit, `encode` returns one that loses the least. Other angles, which the coder doesn't try, might lose less.
- **Reports.** `decode` accepts exactly those whose header names a setting, and whose length is what `report_bits` gives for it.
- **No crashes.** No call panics, and `encode`, `encode_with` and `decode` always end. Your own code can still panic if it builds a `Setting` with a precision that isn't 1 to 8, so check a number from outside with `Precision.of`.
- **No overflow.** Only angles wrap around, as they're meant to.

## What's only tested
Most of these are compared with a plain version in floating point (tests/plain.tests), on bands of up to 1,992 frequencies.
- That the encoder finds good angles. A group's matrix is a weighted mean of its members, which does about as well as any member's own matrix or better, wherever the odd ones are (tests/sharing.tests). A slip there would cost signal, though the loss would still be told truly.
- That the decoder's arithmetic and its table of widths follow the format above. Decoded entries are within 0.0003 of the formula's.
- That a column's phase seldom makes a difference (tests/phases.tests). Silent antennas and multiples of 22.5°, as in real matrices, keep their codes at any phase. Another angle can be so near the edge of a step that a turn carries it over, and NOTES.md says how often.
- That a report has no spare bytes and is padded with zeros, which setting wins a tie, which column or size a refusal names, and the floating-point division in `fraction` and `decibels`.

## Speed
The coder works on 16 groups side by side, and drops a setting once it has lost more than the best one so far. These times are from demo/bench.stet, on one core with AVX-512. With only AVX2, both take up to three times as long. A group that its middle member serves poorly costs more, as each member is then compared with every other.

| Antennas × streams | Frequencies | Bit limit | `encode` | `decode` |
|-|-:|-:|-:|-:|
| 2 × 1 | 52 | 256 | 10 µs | 0.3 µs |
| 4 × 2 | 242 | 3,000 | 39 µs | 1.4 µs |
| 4 × 2 | 996 | 100,000 | 170 µs | 29 µs |
| 8 × 8 | 1,992 | 90,000 | 1.7 ms | 79 µs |
| 8 × 8 | 65,536, the most | 40,000,000 | 83 ms | 20 ms |
