import random
import steering {
  Complex, Direction, Grouping, Layout, Setting, Shape, WrongEntryCount, decode, encode_with, one,
  report_bits,
}
import ./plain
import ./samples { any_layout, any_matrices, band, finest, to_fixed, to_plain, with_any_phases }

test "a column makes the even report that was worked by hand" {
  // The second entry is 104 degrees ahead of the first, and the tilt is 39 degrees.
  column = [Complex { im: 12_733 }, Complex { re: -10_005, im: -2494 }]
  feedback = encode_with(Layout.new(2, 1, [0]), column, Setting { precision: 2, grouping: :by_1 })
  expect feedback.report == [0x02, 0b01_0100]  // Steps of 22.5 degrees.
}

fn expect_plain_sharing(seed: u32, shape: Shape, grouping: Grouping, count: u8) {
  var rng = random.new(seed)
  layout = any_layout(edit rng, shape, 1 + Int(count) % 80)
  matrices = any_matrices(edit rng, layout, 0.02)
  setting = Setting { precision: 8, grouping }
  feedback = encode_with(layout, matrices, setting)
  expect 8 * feedback.report.size == report_bits(layout, setting)
  expect feedback.matrices == decode(layout, feedback.report)

  expected = plain.shared(layout.frequencies, to_plain(layout, matrices), grouping.width)
  sent = plain.read_rotations(shape.antennas, shape.streams, layout.frequencies, feedback.report)
  for i, matrix in to_plain(layout, feedback.matrices) {
    expect plain.loss([expected[i]], [matrix]) < 1.0e-4
      or plain.loss([plain.with_counted_angles(expected[i], sent[i])], [matrix]) < 1.0e-4
  }
}

test "a group shares the plain version's matrix" (
  seed: u32,
  shape: Shape,
  grouping: Grouping,
  count: u8,
) {
  expect_plain_sharing(seed, shape, grouping, count)
}

// At one frequency, a weak entry lets two tilts and a phase move by over 0.3 degrees each.
test "a matrix is the plain version's once three of its angles count as multiples" {
  expect_plain_sharing(2_480_800_319, Shape { antennas: 8, streams: 8 }, :by_1, 64)
}

test "a column's phase makes no difference" (seed: u32, shape: Shape, grouping: Grouping) {
  var rng = random.new(seed)
  layout = any_layout(edit rng, shape, 20)
  matrices = any_matrices(edit rng, layout, 0.02)
  turned = to_fixed(to_plain(layout, matrices).map(matrix => with_any_phases(edit rng, matrix)))

  // An angle at the edge of a step may be rounded the other way, so the reports can differ a
  // little.
  setting = Setting { precision: 8, grouping }
  first = to_plain(layout, encode_with(layout, matrices, setting).matrices)
  expect plain.loss(first, to_plain(layout, encode_with(layout, turned, setting).matrices)) < 1.0e-4
}

test "the wrong number of entries is refused" {
  expect encode_with(
    band(2, 1, 2),
    [Complex { re: one }, Complex {}],
    finest,
  ) fails :wrong_entry_count(WrongEntryCount { expected: 4, found: 2 })
}

test "a column that isn't of unit length is refused, and named" {
  layout = Layout.new(2, 2, [-3, 9])
  (unit, zero) = (Complex { re: one }, Complex {})
  bad = each(
    zero,
    Complex { re: 15_863 },
    Complex { im: 16_889 },
    Complex { re: -32_768, im: -32_768 },
  )
  expect encode_with(
    layout,
    [unit, zero, zero, unit, unit, zero, zero, bad],
    finest,
  ) fails :not_unit_length(Direction { frequency: 9, stream: 1 })
}

test "the longest and shortest columns that are allowed keep their directions" {
  layout = band(2, 1, 64)
  column = [Complex { re: each(i16(15_864), 16_888, -16_888) }, Complex {}]
  matrices = List.filled(64, column).flat_map(entries => copy entries[..])
  feedback = encode_with(layout, matrices, Setting { precision: 8, grouping: each(Grouping.all) })
  expect plain.loss(to_plain(layout, matrices), to_plain(layout, feedback.matrices)) < 1.0e-5
}
