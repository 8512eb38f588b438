# steering
This package is a reference coder for the steering feedback of an invented radio with 2 to 8 antennas. The receiver has a small complex matrix for each frequency, whose columns are the best directions to steer its streams in. It has to tell the transmitter those directions in a short report.

The coder drops each column's phase, which makes no difference to the steering, and breaks the matrices into rotations in fixed point. It then chooses how finely to round the angles, and how many neighboring frequencies share them, so that the report fits your bit limit. You get the packed report, the matrices that the other end will decode from it, and the signal strength that they lose.

## Making a report
Add this folder to your project with `stet add DIR radio/steering`. Then save this program as src/main.stet, and run it with `stet run src/main.stet`.

```stet
import radio/steering { Complex, Layout }

fn main() {
  // Both ends know the layout. Frequency 0 isn't active here.
  layout = Layout.new(antennas: 2, streams: 1, frequencies: [-2, -1, 1, 2])

  // A matrix for each active frequency, a column at a time. 16,384 stands for 1.
  matrices = [
    Complex { re: 13_107 }, Complex { im: 9830 },
    Complex { re: 13_000 }, Complex { im: 9972 },
    Complex { im: 9830 }, Complex { re: 13_107 },
    Complex { im: 9972 }, Complex { re: 13_000 },
  ]

  feedback = steering.encode(layout, matrices, bit_limit: 32)
  Console.print("{feedback.report.size} bytes: {feedback.setting}")
  Console.print("{feedback.loss.decibels().to_fixed(3)} dB lost")

  // At the transmitter.
  decoded = steering.decode(layout, feedback.report)
  Console.print("{decoded == feedback.matrices}")
}
```
```text
4 bytes: 5-bit tilts, 7-bit phases, groups of 2
0.002 dB lost
true
```

`encode` makes an *even* report, in which groups of one width serve the whole band. It tries all 56 settings: tilts of 1 to 8 bits, with phases of two bits more, in groups that are 1, 2, 4, 8, 16, 32 or 64 frequencies wide.

`loss.fraction()` is the share of the power that misses the given directions, over all streams and measured frequencies. It counts both sharing and rounding, and `loss.decibels()` gives the same in decibels.

For a larger example, run `stet run demo/main.stet` in this folder. It codes a made-up room under ever tighter limits.

### Uneven reports
`encode_adaptive` takes longer, but also tries every *uneven* report, whose groups are halved only where that pays. In the demo's room, that halves the loss at 3,000 bits. `encode_groups` makes the uneven report for groups that you choose. Both return the `report`, its `kind` (`:even(grouping)` or `:uneven`), its `precision` and `group_sizes`, the other end's `matrices` and the `loss`.

```stet
import radio/steering { Complex, Layout }

fn main() {
  // The direction is the same across the band, except at its highest frequency.
  layout = Layout.new(antennas: 2, streams: 1, frequencies: List.filled_by(64, i => i16(i)))
  var matrices = List<Complex>()
  for _ in 0..63 { matrices.extend([Complex { re: steering.one }, Complex {}]) }
  matrices.extend([Complex {}, Complex { re: steering.one }])

  best = steering.encode_adaptive(layout, matrices, bit_limit: 152)
  Console.print("{best.report.size} bytes: {best.kind}, precision {best.precision}")
  Console.print("groups of {best.group_sizes}, {best.loss.decibels().to_fixed(5)} dB lost")

  // The same groups, more coarsely.
  coarse = steering.encode_groups(layout, matrices, precision: 3, group_sizes: best.group_sizes)
  Console.print("{coarse.report.size} bytes, {coarse.loss.decibels().to_fixed(3)} dB lost")
  Console.print("{steering.decode(layout, coarse.report) == coarse.matrices}")
}
```
```text
19 bytes: uneven, precision 8
groups of [32, 16, 8, 4, 2, 1, 1], 0.00004 dB lost
10 bytes, 0.042 dB lost
true
```

### Frequencies that weren't measured
If a frequency wasn't measured, give it a *blank*, which is a matrix whose entries are all exactly zero. All four encoding calls take blanks. The report doesn't mark them, and the other end still gets a matrix for every active frequency.

```stet
import radio/steering { Complex, Layout, Setting }

fn main() {
  layout = Layout.new(antennas: 2, streams: 1, frequencies: [0, 1, 2, 3])
  matrices = [
    Complex { re: steering.one }, Complex {},
    Complex { re: 9830 }, Complex { re: 13_107 },
    Complex {}, Complex {},  // Interference covers frequencies 2 and 3.
    Complex {}, Complex {},
  ]

  feedback = steering.encode_with(layout, matrices, Setting { precision: 2, grouping: :by_1 })
  Console.print("{feedback.matrices[6..8] == feedback.matrices[2..4]}")
  Console.print("{feedback.loss.decibels().to_fixed(3)} dB lost at frequencies 0 and 1")
}
```
```text
true
0.109 dB lost at frequencies 0 and 1
```

A blank shares the angles of its group's measured members. In a group of only blanks, each is first filled with the matrix of the nearest measured frequency, going by their numbers.

## The calls
| Call | What it does | It fails with |
|-|-|-|
| `Layout.new(antennas, streams, frequencies)` | Describes the link. List the active frequencies' numbers in rising order, and keep the layout for later reports. | `BadLayout` |
| `encode(layout, matrices, bit_limit)` | Makes the even report for the setting that loses the least, of those that fit. | `BadMatrices`, or `NoRoom` with the bits that would do |
| `encode_with(layout, matrices, setting)` | Makes the even report for one setting. | `BadMatrices` |
| `encode_adaptive(layout, matrices, bit_limit)` | Makes the report that loses the least, of all the even and uneven ones that fit. | The same as `encode` |
| `encode_groups(layout, matrices, precision, group_sizes)` | Makes the uneven report whose groups have these numbers of active frequencies, lowest first. | `BadMatrices`, or `BadSizes` if no map gives them |
| `decode(layout, report)` | Returns a matrix for each active frequency, from a report of either kind. | `BadReport` |
| `report_bits(layout, setting)` | Says how long a setting's reports are. | |

A precision has to be from 1 to 8. Your own code panics if it puts another in a `Setting`, or gives one to `encode_groups`, so check a number from outside with `Precision.of`.

`BadMatrices` has three reasons:
- `:wrong_entry_count` means that there isn't exactly one matrix for each active frequency.
- `:not_unit_length` names a column whose squared length isn't within 1/16 of 1. That includes a column of a matrix that's only nearly zero, or has zeros in just some of its columns, since that isn't a blank.
- `:no_measured_neighbor` names a blank that has no measured frequency less than 64 away.

Columns needn't be perpendicular. Earlier streams keep their directions, later ones give way, and the loss counts the difference. The exception is a *repeat*, a column that has less than 1/16 of its length outside the earlier streams' directions, which is an angle of 3.6°. It gives way to every stream that isn't a repeat, and is sent in a direction that none of them uses.

Real, Fourier and Hadamard matrices have angles that are exact multiples of 22.5°, which lie on the edge between two codes. Rounding noise could choose either, so the coder counts an angle that's very near a multiple as that multiple, and sends the code above it. NOTES.md says how near, and has the other small rules, such as which report wins a tie.

## The report
Fields are packed from the lowest bit of each byte, and the last byte is padded with zeros.

| Bits | Field |
|-|-|
| 4 | The precision p, from 1 to 8 |
| 4 | The base-2 logarithm of the groups' width, from 0 to 6, or 7 in an uneven report |
| 1 each | The map, only in an uneven report |
| p + 2, then p | A phase and a tilt, for each group from the lowest, each column `i`, and each row `j` below row `i` |

In an even report, a group begins at the lowest active frequency that's left, and takes all that are less than the width above it.

An uneven report's map starts from those groups for width 64, lowest first. Each group has one bit: 0 keeps it, and 1 cuts it in two by its count of active frequencies, with the odd one in the lower half. After a 1 come all of the lower half's bits, and then the upper half's. A group of one frequency has its bit too, which must be 0. The kept groups' angles follow at once. For example, frequencies 0 to 4 and 100 start as groups of 5 and 1, and the map 1, 0, 0, 0 makes those 3, 2 and 1. With 2 antennas, 1 stream, precision 1 and every code 0, that report is 71 01 00 in hexadecimal.

The code c stands for the angle (c + ½) π / 2^(p + 1). To decode a group, start with the first columns of the identity matrix, and apply its rotations from the last to the first:

    row i, row j = cos(tilt) row i − sin(tilt) row j,  e^(√−1 phase) (sin(tilt) row i + cos(tilt) row j)

## What's proved
These hold for every layout, matrix and report, unless memory runs out. The claims are in steering.stet, coder/voters.stet, coder/layout.stet and coder/proofs/maps.stet, and `stet prove` checks them.
- **The limit.** A report fits its bit limit, map and padding included. You're refused for lack of room only if no report of either kind fits, and `NoRoom` then gives the least limit that would do.
- **The choice.** `encode` loses no more than any of `encode_with`'s 56 reports that fits. `encode_adaptive` loses no more than any report that fits from `encode_with` or `encode_groups`. A larger limit never makes either lose more.
- **Groups.** Every active frequency is in exactly one group, whose members are less than 64 apart. Even groups are as described above, and uneven ones are those that the map gives, by the rule in coder/maps.stet. `decode` gives each frequency the matrix that its own group's bits describe, by the whole-number arithmetic in coder/model.stet.
- **The tolerance.** Whatever report `decode` accepts, each column's squared length is within `tolerance`, which is 0.006, of 1. Its inner product with another column is within 0.006 of 0.
- **What you're told.** The matrices, kind, precision and group sizes that come with a report are those that its own bits give. `encode_groups` sends the sizes that you ask for.
- **The loss.** The loss that you're told is that of those matrices. In units of 2^-32, `loss.lost` adds up |v|² |w|² − |v·w|² for each given column v and returned column w, rounded down at each frequency. `loss.possible` adds up |v|². A blank adds nothing to either.
- **Blanks.** The step that picks a group's matrices picks just its measured members. If it has none, it picks each blank's nearest measured neighbor, or the lower of two. None of those is over 63 from a measured member, or over 126 from a blank. That the angles are then found from those matrices is only tested.
- **Refusals.** Matrices are refused for just the three reasons above. The refusal names the first offender, and gives that one's own reason. `encode_groups` also refuses just the sizes that no map gives.
- **Reports.** `decode` accepts every well-formed report, and no other. An even one has a header that names a setting, and the length that `report_bits` gives. An uneven one has its header, a whole map that cuts no single frequency, and just the length that its groups need.
- **No crashes.** No call panics, and those that encode and decode always end. Nothing overflows, and only angles wrap around, as they're meant to.

## What's only tested
Most of these are compared with a plain version in floating point (tests/plain.tests), on bands of up to 1,992 frequencies. `stet test` runs them.
- The encoder finds good angles. A group's matrix is a weighted mean of its members, which usually does about as well as any member's own matrix, wherever the odd ones are (tests/sharing.tests). A slip there would cost signal, though the loss would still be told truly.
- A stream that's perpendicular to all the others loses only what rounding and sharing cost it, however they repeat each other (tests/repeats.tests).
- A group's angles come from its own members alone, and so are the same in either kind of report (tests/encode_groups.tests).
- A group with blanks gets the angles that its measured members would get alone. If it has none, it gets those of the matrices that fill it (tests/blanks.tests).
- A column's phase seldom changes the report. Silent antennas and multiples of 22.5° keep their codes at any phase, in real matrices and in Fourier and Hadamard matrices with their rows and columns in any order (tests/phases.tests).
- The decoder's arithmetic, its table of widths and the point at which a group is halved follow the format above.
- Each decoded entry is within 0.003 of the formula's (tests/decode.tests). That bound adds up the worst case of every rounding, by hand. Random reports are nearly always within 0.0003, and the furthest that any search has found is 0.0005.
- A report has no spare bytes, and is padded with zeros.
- Ties go to the report that NOTES.md says, and a refused layout, report or list of sizes is given the right reason.
- `fraction` and `decibels` divide correctly in floating point.

## Known limits
The figures here are measurements, and not proved bounds.
- **Other codes can lose much less.** The coder rounds each angle by itself. For the 8 × 8 identity at 120 bits it loses 7.9 dB, where codes that it doesn't try lose 2.1 dB in the same bits.
- **A group's mean isn't always its best matrix.** On contrived input, it lost 1.4 dB more than one member's own matrix. In a group whose every member was odd in some stream, it lost 2.04 dB, where the best shared matrix loses 1.25 dB.
- **A column's phase can matter at an edge.** Turning a column rounds its entries anew, which can carry an angle over the edge of a step, or an entry over the length at which it counts as silent. At 1 to 3 bits, that changed the report within 8 turns for up to 1 in 100 random 4 × 2 matrices, and 4 to 13 in 100 of 8 × 8. It moved a frequency's loss by up to 1.1 dB. After a very weak entry, even a multiple of 22.5° can miss its code, as it did for 1 in 20 million large Fourier matrices with shuffled rows.
- **A turn can also change a choice,** of the best report or of the *typical* member that a group is lined up with. At the edge between two typical members, a turn of 1° moved one frequency's loss by 55 dB, and its group's by 0.9 dB.
- **The loss says nothing of the signal at a blank,** so a wide run of blanks can cost far more than it tells. In rooms like the demo's, with 60 blanks in a row and 3,000 bits, the loss was told as 0.004 dB while the whole band lost 0.055 dB.
- **A report has no checksum, and doesn't name its layout.** A flipped bit, or another layout whose reports are as long, can give wrong directions without warning. The radio's frame has to supply the check.

## Speed
These times are from demo/bench.stet, on one core with AVX-512. With only AVX2, `encode` and `decode` take up to three times as long. The last two columns are for the groups that `encode_adaptive` chose.

| Antennas × streams | Frequencies | Bit limit | `encode` | `decode` | `encode_adaptive` | `encode_groups` | `decode`, uneven |
|-|-:|-:|-:|-:|-:|-:|-:|
| 2 × 1 | 52 | 256 | 9 µs | 0.2 µs | 47 µs | 5 µs | 0.5 µs |
| 4 × 2 | 242 | 3,000 | 35 µs | 1.3 µs | 270 µs | 17 µs | 2 µs |
| 4 × 2 | 996 | 100,000 | 150 µs | 27 µs | 1.7 ms | 140 µs | 37 µs |
| 8 × 8 | 1,992 | 90,000 | 1.5 ms | 71 µs | 13 ms | 1.4 ms | 67 µs |
| 8 × 8 | 65,536, the most | 40,000,000 | 75 ms | 17 ms | 4.9 s | 64 ms | 17 ms |

`encode_adaptive` measures every group that a map could keep, and then shares out the cuts. The time and memory for that grow with the number of frequencies times the cuts that the limit allows. The largest layout takes 0.4 s at its least limit, and up to 5.4 s and 320 MB once there's room for every cut.

Three kinds of input take longer than the table says:
- A group that its middle member serves poorly costs more, as each member is then compared with every other.
- A band with blanks is read twice. Eight blanks add about a third to `encode`'s time for 4 × 2 and 242 frequencies, and the largest layout takes 210 ms when nearly all of it is blank.
- Groups whose members' columns overlap are checked for repeats one at a time. With repeats at every frequency of the largest layout, `encode` takes 1.8 s and `encode_adaptive` 10 s.
