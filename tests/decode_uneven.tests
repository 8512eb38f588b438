import random
import steering { Layout, Precision, Shape, WrongSize, decode, tolerance }
import ./checks { expect_plain_matrices, rare_formula_error }
import ./plain { Matrix, Number }
import ./samples { any_layout, any_uneven_report, to_plain }

test "an uneven report decodes to the matrices that were worked by hand, with any padding" {
  layout = Layout.new(2, 1, [0, 1])
  found = to_plain(layout, decode(layout, [0x71, 0x01, each(u8(0x04), 0xfc)]))
  expected: List<Matrix> = [
    [[Number { re: 0.924 }, Number { re: 0.354, im: 0.146 }]],
    [[Number { re: 0.383 }, Number { re: 0.854, im: 0.354 }]],
  ]

  expect found.size == 2
  for i, matrix in found { expect plain.distance(matrix, expected[i]) < 0.001 }
}

test "a malformed uneven report is refused" {
  layout = Layout.new(2, 1, [0, 1])
  expect decode(layout, [0x71, 0x03, 0x04]) fails :cuts_single(0)
  expect decode(layout, [0x71, 0x05, 0x04]) fails :cuts_single(1)
  expect decode(layout, [0x71]) fails :map_runs_out
  expect decode(layout, [0x71, 0x01]) fails :wrong_size(WrongSize { expected: 3, found: 2 })
  expect decode(layout, [0x71, 0x01, 0x04, 0x00]) fails :wrong_size(WrongSize {
    expected: 3,
    found: 4,
  })

  expect decode(layout, [0x70, 0x01, 0x04]) fails :unknown_setting(0x70)
  expect decode(layout, [0x79, 0x01, 0x04]) fails :unknown_setting(0x79)
  expect decode(layout, [0x81, 0x01, 0x04]) fails :unknown_setting(0x81)
}

test "any uneven report decodes as the plain version says" (
  seed: u32,
  shape: Shape,
  precision: Precision,
  count: u8,
) {
  var rng = random.new(seed)
  layout = any_layout(edit rng, shape, 1 + Int(count) % 150)
  expect_plain_matrices(layout, any_uneven_report(edit rng, layout, precision), rare_formula_error)
}

test "an uneven report that's cut short, or has a spare byte, is refused" (
  seed: u32,
  precision: Precision,
  count: u8,
) {
  var rng = random.new(seed)
  layout = any_layout(edit rng, Shape { antennas: 2, streams: 1 }, 1 + Int(count))
  report = any_uneven_report(edit rng, layout, precision)
  var map_end = 0
  _ = plain.read_sizes(layout.frequencies, report, edit map_end)
  for size in 1..report.size {
    if 8 * size < map_end {
      expect decode(layout, report[..size]) fails :map_runs_out
    } else {
      expect decode(layout, report[..size]) fails :wrong_size(_)
    }
  }

  expect decode(layout, concat([report, [0]])) fails :wrong_size(_)
}

test "an uneven report with a flipped bit is refused or gives sound directions" (
  seed: u32,
  precision: Precision,
) {
  var rng = random.new(seed)
  layout = any_layout(edit rng, Shape { antennas: 3, streams: 2 }, 20)
  report = any_uneven_report(edit rng, layout, precision)
  for bit in 0..min(8 * report.size, 48) {
    var damaged = copy report
    damaged[bit / 8] ^= u8(1) << (bit % 8)
    matrices = to_plain(layout, decode(layout, damaged) catch _ { continue })
    expect matrices.size == 20
      and matrices.all(matrix => plain.orthonormal_error(matrix) < tolerance)
  }
}
