import random
import steering { Complex, Layout, Precision, Setting, Shape, decode, tolerance }
import ./checks { expect_plain_matrices, formula_bound, rare_formula_error }
import ./plain
import ./samples { any_layout, any_report, to_plain }

fn worst_error(layout: Layout, report: [u8]) -> F64 {
  errors = to_plain(layout, decode(layout, report)).map(matrix => plain.orthonormal_error(matrix))
  errors.max() else panic("a layout has a frequency")
}

// How far the furthest entry is, for 8 antennas, 8 streams and one frequency.
fn formula_error(report: [u8]) -> F64 {
  layout = Layout.new(8, 8, [0])
  plain.distance(to_plain(layout, decode(layout, report))[0], plain.decode(8, 8, [0], report)[0])
}

test "the tolerance is the one that README.md states" { expect tolerance == 0.006 }

test "an even report decodes to the matrices that were worked by hand" {
  // The phase is 2.5 eighths of a turn, and the tilt is half of one.
  column = [Complex { re: 15_137 }, Complex { re: -2399, im: 5793 }]
  expect decode(Layout.new(2, 1, [5, 6]), [0x11, 0b0_010])
    == [column[0], column[1], column[0], column[1]]
}

test "any report decodes as the plain version says" (
  seed: u32,
  shape: Shape,
  setting: Setting,
  count: u8,
) {
  var rng = random.new(seed)
  layout = any_layout(edit rng, shape, 1 + Int(count) % 80)
  expect_plain_matrices(layout, any_report(edit rng, layout, setting), rare_formula_error)
}

// The errors of 28 rotations are likeliest to pile up when they all have the same angles.
test "directions stay within the tolerance when one rotation is repeated" {
  precision: Precision = each(1..=8)
  layout = Layout.new(8, 8, [0])
  bits = 2 * precision + 2
  for code in 0..1 << bits by 1 + (1 << bits) / 100 {
    var report = List.filled(1 + 28 * bits / 8, u8(0))
    report[0] = u8(precision)
    for bit in 0..28 * bits {
      report[1 + bit / 8] |= u8((code >> (bit % bits)) & 1) << (bit % 8)
    }

    expect worst_error(layout, report) < tolerance / 4.0
    expect formula_error(report) < formula_bound / 6.0
  }
}

test "a search for the worst report stays within the tolerance" {
  var rng = random.new(1)
  layout = Layout.new(8, 8, [0])
  var report = any_report(edit rng, layout, Setting { precision: 8, grouping: :by_1 }), worst = 0.0
  for _ in 0..3000 {
    var changed = copy report
    changed[1 + rng.below(report.size - 1)] = u8(rng.below(256))
    error = worst_error(layout, changed)
    if error >= worst { (report, worst) = (changed, error) }
  }

  expect worst < tolerance / 4.0
}

// With the steepest tilts, each rotation hands a column's largest entry on whole, errors and all.
test "a search from the steepest tilts stays within the bound of the formula" {
  precision: Precision = each(1..=8)
  var rng = random.new(precision), report = List.filled(1 + 7 * (precision + 1), u8(0xff))
  report[0] = u8(precision)
  var worst = 0.0
  for _ in 0..3000 {
    var changed = copy report
    for _ in 0..2 {
      changed[1 + rng.below(report.size - 1)] ^= u8(1) << rng.below(8)
    }

    error = formula_error(changed)
    if error >= worst { (report, worst) = (changed, error) }
  }

  expect worst < formula_bound / 6.0
}

test "a report whose roundings pile up is within the bound of the formula" {
  report: List<u8> = [
    0x04, 0xc9, 0xfb, 0xff, 0x3f, 0xef, 0x70, 0xdf, 0xf9, 0x7f, 0xf2, 0xc9, 0x6b, 0x20, 0x7d, 0x19,
    0x29, 0x24, 0x9f, 0x3c, 0x62, 0x8f, 0xb7, 0x90, 0xbc, 0xf0, 0xc9, 0x1b, 0x9c, 0x7c, 0xf2, 0xc9,
    0x27, 0x9f, 0x7c, 0xf2,
  ]

  expect formula_error(report).to_fixed(5) == "0.00049"
  expect formula_error(report) < formula_bound
}

test "a report that's cut short, or made for another layout, is refused" {
  var rng = random.new(2)
  layout = any_layout(edit rng, Shape { antennas: 4, streams: 2 }, 20)
  report = any_report(edit rng, layout, Setting { precision: 3, grouping: :by_2 })
  expect decode(layout, report).size == 20 * 8
  for size in 1..report.size { expect decode(layout, report[..size]) fails :wrong_size(_) }
  expect decode(Layout.new(4, 1, layout.frequencies), report) fails :wrong_size(_)
}
