# steering
A reference coder for the steering feedback of an invented radio with 2 to 8 antennas. The receiver has a small complex matrix for each frequency, whose columns are the best directions to steer its streams in. This package drops each column's phase, breaks the matrices into rotations in fixed point, and picks how finely to round the angles and how many neighboring frequencies share them. It returns a packed report, the matrices that the other end will get, and the signal strength that they lose.

## Using it
Add this folder to your project with `stet add DIR radio/steering`.

```stet
import radio/steering { Complex, Layout }

fn main() {
  // Both ends know the layout. Frequency 0 isn't active here.
  layout = Layout.new(antennas: 2, streams: 1, frequencies: [-2, -1, 1, 2])

  // A matrix for each active frequency, a column at a time. 16,384 stands for 1.
  matrices = [
    Complex { re: 13_107 }, Complex { im: 9830 },
    Complex { re: 13_000 }, Complex { im: 9972 },
    Complex { im: 9830 }, Complex { re: 13_107 },
    Complex { im: 9972 }, Complex { re: 13_000 },
  ]

  feedback = steering.encode(layout, matrices, bit_limit: 32)
  Console.print("{feedback.report.size} bytes: {feedback.setting}")
  Console.print("{feedback.loss.decibels().to_fixed(3)} dB lost")

  // At the transmitter.
  decoded = steering.decode(layout, feedback.report)
  Console.print("{decoded == feedback.matrices}")
}
```
```text
4 bytes: 5-bit tilts, 7-bit phases, groups of 2
0.002 dB lost
true
```

`encode` makes an *even* report, in which one width serves the whole band. `encode_adaptive` takes longer, but also tries every *uneven* report, whose groups are halved only where that pays. In the demo's room, that halves the loss at 3,000 bits.

```stet
import radio/steering { Complex, Layout }

fn main() {
  // The direction is the same across the band, except at its highest frequency.
  layout = Layout.new(antennas: 2, streams: 1, frequencies: List.filled_by(64, i => i16(i)))
  var matrices = List<Complex>()
  for _ in 0..63 { matrices.extend([Complex { re: steering.one }, Complex {}]) }
  matrices.extend([Complex {}, Complex { re: steering.one }])

  best = steering.encode_adaptive(layout, matrices, bit_limit: 152)
  Console.print("{best.report.size} bytes: {best.kind}, precision {best.precision}")
  Console.print("groups of {best.group_sizes}, {best.loss.decibels().to_fixed(5)} dB lost")

  // The same groups, more coarsely.
  coarse = steering.encode_groups(layout, matrices, precision: 3, group_sizes: best.group_sizes)
  Console.print("{coarse.report.size} bytes, {coarse.loss.decibels().to_fixed(3)} dB lost")
  Console.print("{steering.decode(layout, coarse.report) == coarse.matrices}")
}
```
```text
19 bytes: uneven, precision 8
groups of [32, 16, 8, 4, 2, 1, 1], 0.00004 dB lost
10 bytes, 0.042 dB lost
true
```

| Call | What it does | It fails with |
|-|-|-|
| `Layout.new(antennas, streams, frequencies)` | Describes the link. List the active frequencies' numbers in rising order, and keep the layout for later reports. | `BadLayout` |
| `encode(layout, matrices, bit_limit)` | Makes the even report for the setting that loses the least, of those that fit. | `BadMatrices`, or `NoRoom` with the bits that would do |
| `encode_with(layout, matrices, setting)` | Makes the even report for one setting. | `BadMatrices` |
| `encode_adaptive(layout, matrices, bit_limit)` | Makes the report that loses the least, of all the even and uneven ones that fit. | The same as `encode` |
| `encode_groups(layout, matrices, precision, group_sizes)` | Makes the uneven report whose groups have these numbers of active frequencies, lowest first. | `BadMatrices`, or `BadSizes` if no map gives them |
| `decode(layout, report)` | Returns a matrix for each active frequency, from a report of either kind. | `BadReport` |
| `report_bits(layout, setting)` | Says how long a setting's reports are. | |

- **Settings.** There are 56: tilts of 1 to 8 bits, with phases of two bits more, in groups that are 1, 2, 4, 8, 16, 32 or 64 frequencies wide.
- **Uneven reports.** They have the same precisions. `encode_adaptive` and `encode_groups` return the `report`, its `kind` (`:even(grouping)` or `:uneven`), `precision` and `group_sizes`, the other end's `matrices` and the `loss`.
- **Input.** Each column's squared length has to be within 1/16 of 1, unless its whole matrix is a blank (see below).
- **Repeats.** Columns needn't be perpendicular. Earlier streams keep their directions, and later ones give way. But a column that repeats an earlier one, at any phase, or is only a mix of earlier ones, gives way to the later streams too, and is sent in a direction that none of them uses. A column counts as a repeat if less than 1/16 of its length lies outside the earlier streams' directions, which is an angle of 3.6°. So a stream that's perpendicular to all the others loses only what rounding and sharing cost it.
- **Tolerance.** A decoded column's squared length is within `tolerance`, which is 0.006, of 1. Its inner product with another column is within 0.006 of 0.
- **Loss.** `loss.fraction()` is the share of the power that misses the given directions, over all streams and measured frequencies. It counts both sharing and rounding.
- **Phases.** A column's phase makes no difference, except where rounding its entries carries an angle or a choice over an edge. The edges are those of an angle's steps, the length at which an entry counts as silent, and the choices of a group's typical member and of the best report. At 1 to 3 bits, up to 1 in 100 random matrices of 4 × 2 change their report within 8 turns, and 4 to 13 in 100 of 8 × 8. The most that we've seen a step's edge move one frequency's loss is 1.1 dB, with a faint antenna and 1-bit tilts. That's a measurement, and not a proved bound, and the edge between two typical members can move it far more.
- **Regular matrices.** Real, Fourier and Hadamard matrices have angles that are exact multiples of 22.5°, which are edges of steps. Such an angle takes the step above, in every column and at any phase, because the coder counts one that it finds nearby as the multiple. That reach is 0.09° in the first column. In later ones, whose angles also have the noise of the earlier rotations, it's 0.24°. It's wider still where entries are weak (NOTES.md). Their other angles can be near an edge, like any matrix's.

demo/main.stet codes a made-up room under ever tighter limits. Build it with `stet build demo/main.stet -o tmp/demo`, and run tmp/demo.

## Blanks
If a frequency wasn't measured, give it a *blank*: a matrix whose entries are all exactly zero. All four encoding calls take blanks. The report doesn't mark them, and the other end still gets a matrix for every active frequency.

```stet
import radio/steering { Complex, Layout, Setting }

fn main() {
  layout = Layout.new(antennas: 2, streams: 1, frequencies: [0, 1, 2, 3])
  matrices = [
    Complex { re: steering.one }, Complex {},
    Complex { re: 9830 }, Complex { re: 13_107 },
    Complex {}, Complex {},  // Interference covers frequencies 2 and 3.
    Complex {}, Complex {},
  ]

  feedback = steering.encode_with(layout, matrices, Setting { precision: 2, grouping: :by_1 })
  Console.print("{feedback.matrices[6..8] == feedback.matrices[2..4]}")
  Console.print("{feedback.loss.decibels().to_fixed(3)} dB lost at frequencies 0 and 1")
}
```
```text
true
0.109 dB lost at frequencies 0 and 1
```

- **Groups with a measurement.** Blanks make no difference to the angles: the group gets exactly those that a group of just its measured members would. So a measured frequency is steered only by measurements less than 64 away.
- **Groups of only blanks.** Each blank is filled with the matrix of the nearest measured frequency, going by their numbers, or of the lower of two that are equally near. The group gets the angles of those matrices. That's a guess, and it may draw on a measurement up to 126 away: 63 across the group, and 63 more to fill a blank.
- **Loss.** Blanks are left out of both the power lost and the power possible, and `encode` and `encode_adaptive` choose by that loss.
- **Refusals.** Only neighbors share a matrix, so a blank can't be filled unless a measured frequency is less than 64 away. Otherwise it's refused with the `BadMatrices` reason `:no_measured_neighbor(frequency)`. A matrix that's only nearly zero, or has zeros in just some of its columns, isn't a blank, and is refused as `:not_unit_length`.

## The report
Fields are packed from the lowest bit of each byte, and the last byte is padded with zeros.

| Bits | Field |
|-|-|
| 4 | The precision p, from 1 to 8 |
| 4 | The base-2 logarithm of the groups' width, from 0 to 6, or 7 in an uneven report |
| 1 each | The map, only in an uneven report |
| p + 2, then p | A phase and a tilt, for each group from the lowest, each column `i`, and each row `j` below row `i` |

In an even report, a group begins at the lowest active frequency that's left, and takes all that are less than the width above it.

An uneven report's map starts from those groups for width 64, lowest first. Each group has one bit: 0 keeps it, and 1 cuts it in two by its count of active frequencies, with the odd one in the lower half. After a 1 come all of the lower half's bits, and then the upper half's. A group of one frequency has its bit too, which must be 0. The kept groups' angles follow at once. For example, frequencies 0 to 4 and 100 start as groups of 5 and 1, and the map 1, 0, 0, 0 makes those 3, 2 and 1. With 2 antennas, 1 stream, precision 1 and every code 0, that report is 71 01 00 in hexadecimal.

The code c stands for the angle (c + ½) π / 2^(p + 1). To decode a group, start with the first columns of the identity matrix, and apply its rotations from the last to the first:

    row i, row j = cos(tilt) row i − sin(tilt) row j,  e^(√−1 phase) (sin(tilt) row i + cos(tilt) row j)

## What's proved
These hold for every layout, matrix and report, unless memory runs out. The claims are in steering.stet, coder/blanks.stet, coder/layout.stet and coder/proofs/maps.stet, and their lemmas in coder/proofs/.
- **The limit.** A report fits its bit limit, map and padding included. You're refused for lack of room only if no report of either kind fits, and `NoRoom` then gives the least limit that would do.
- **Refusals.** Matrices are refused for just three reasons: the wrong number of entries, a measured column that's too long or short, or a blank with no measured frequency less than 64 away. The refusal names the first offender, and gives its own reason. `encode_groups` also refuses sizes that no map gives.
- **Groups.** Every active frequency is in exactly one group, whose members are less than 64 apart. Even groups are as described above, and uneven ones are those that the map gives, by the rule in coder/maps.stet. `decode` gives each frequency the matrix that its own group's bits describe, by the whole-number arithmetic in coder/model.stet.
- **What you're told.** The kind, precision and group sizes that come with a report are those that its own bits give. `encode_groups` sends the sizes that you ask for.
- **The tolerance.** Whatever report `decode` accepts, each column's squared length is within 0.006 of 1, and its inner product with another is within 0.006 of 0.
- **The loss.** The matrices that you're given with a report are those that `decode` gets from it, and the loss is theirs. In units of 2^-32, `loss.lost` adds up |v|² |w|² − |v·w|² for each given column v and returned column w, rounded down at each frequency. `loss.possible` adds up |v|².
- **Blanks.** A blank adds nothing to `loss.lost` or `loss.possible`. The step that picks a group's matrices picks just its measured members, or if it has none, each blank's nearest measured neighbor, or the lower of two. None of those is over 63 from a measured member, or over 126 from a blank. That the angles are then found from those matrices is only tested.
- **The choice.** `encode` loses no more than any of `encode_with`'s 56 reports that fits. `encode_adaptive` loses no more than any report that fits from `encode_with` or `encode_groups`. A larger limit never makes either lose more. Other angles, which the coder doesn't try, might lose less.
- **Reports.** `decode` accepts every well-formed report, and no other. An even one has a header that names a setting, and the length that `report_bits` gives. An uneven one has its header, a whole map that cuts no single frequency, and just the length that its groups need.
- **No crashes.** No call panics, and those that encode and decode always end. Your own code can still panic if it builds a `Setting`, or calls `encode_groups`, with a precision that isn't 1 to 8, so check a number from outside with `Precision.of`.
- **No overflow.** Only angles wrap around, as they're meant to.

None of these bounds the signal at a blank, since the loss and the choice count only measured frequencies. A blank shares with its group, so it may be steered by another matrix than its nearest neighbor's.

## What's only tested
Most of these are compared with a plain version in floating point (tests/plain.tests), on bands of up to 1,992 frequencies.
- That the encoder finds good angles. A group's matrix is a weighted mean of its members, which does about as well as any member's own matrix or better, wherever the odd ones are (tests/sharing.tests). A slip there would cost signal, though the loss would still be told truly.
- That repeats, mixes and near repeats take nothing from a perpendicular stream, alone or in a group (tests/repeats.tests).
- That a group's angles come from its own members alone, and so are the same in either kind of report (tests/encode_groups.tests).
- That a group with blanks gets the same angles as its measured members would alone, or if it has none, as copies made by hand (tests/blanks.tests).
- That the decoder's arithmetic, its table of widths and the point at which a group is halved follow the format above.
- That each decoded entry is within 0.003 of the formula's. That bound adds up the worst case of every rounding, by hand, and is checked on random reports and on searches for hard ones (tests/decode.tests). Random reports are nearly always within 0.0003, and the furthest that any search has found is 0.0005.
- That a column's phase seldom makes a difference (tests/phases.tests). Silent antennas and multiples of 22.5° keep their codes at any phase, in real matrices and in Fourier and Hadamard matrices with their rows and columns in any order. Rounding the entries can still defeat that after a very weak entry: in a simulation, it did for 1 in 20 million 7 × 7 and 8 × 8 Fourier matrices with shuffled rows. Another angle can be so near the edge of a step that a turn carries it over, as "Phases" says above.
- That a report has no spare bytes and is padded with zeros, which report wins a tie, which reason or size is named when a layout, a report or group sizes are refused, and the floating-point division in `fraction` and `decibels`.

## Speed
The coder works on 16 groups side by side, and drops a setting once it has lost more than the best one so far. These times are from demo/bench.stet, on one core with AVX-512. With only AVX2, `encode` and `decode` take up to three times as long. A group that its middle member serves poorly costs more, as each member is then compared with every other. A band with blanks is read twice: eight of them add about a third to `encode`'s time for 4 × 2 and 242 frequencies, and the largest layout took 210 ms with nearly all of it blank. Groups whose members' columns overlap by more than 1/8 are checked for repeats one at a time: with repeats at every frequency of the largest layout, `encode` took 1.8 s and `encode_adaptive` 10 s.

| Antennas × streams | Frequencies | Bit limit | `encode` | `decode` | `encode_adaptive` | `encode_groups` | `decode`, uneven |
|-|-:|-:|-:|-:|-:|-:|-:|
| 2 × 1 | 52 | 256 | 9 µs | 0.2 µs | 47 µs | 5 µs | 0.5 µs |
| 4 × 2 | 242 | 3,000 | 35 µs | 1.3 µs | 270 µs | 17 µs | 2 µs |
| 4 × 2 | 996 | 100,000 | 150 µs | 27 µs | 1.7 ms | 140 µs | 37 µs |
| 8 × 8 | 1,992 | 90,000 | 1.5 ms | 71 µs | 13 ms | 1.4 ms | 67 µs |
| 8 × 8 | 65,536, the most | 40,000,000 | 75 ms | 17 ms | 4.9 s | 64 ms | 17 ms |

The last two columns are for the groups that `encode_adaptive` chose. It measures every group that a map could keep, at every precision, and then shares out the cuts by dynamic programming. That step's time and memory grow with the number of frequencies times the cuts that the limit allows. So the largest layout takes 0.4 s at its least limit, and up to 5.4 s and 320 MB once there's room for every cut.
