import random
import steering {
  Complex, Grouping, Layout, Precision, Setting, Shape, decode, encode_groups, encode_with, one,
}
import ./checks { expect_true_loss }
import ./plain
import ./samples {
  Drift, any_cuts, any_layout, any_matrices, band, coded_alone, every_sizes, mixed_matrices,
  to_fixed,
}

fn first_antenna(layout: Layout) -> List<Complex> {
  List.filled_by(layout.entry_count(), i => Complex { re: if i % 2 == 0 { one } else { 0 } })
}

test "given groups make the uneven reports that were worked by hand" {
  layout = Layout.new(2, 1, [0, 1, 2, 3, 4, 100])
  expect encode_groups(layout, first_antenna(layout), 1, [3, 2, 1]).report == [0x71, 0x01, 0x00]
  expect encode_groups(layout, first_antenna(layout), 1, [5, 1]).report == [0x71, 0x00, 0x00]
}

test "sizes that no map gives are refused" {
  layout = Layout.new(2, 1, [0, 1, 2, 3, 4, 100])
  matrices = first_antenna(layout)
  expect encode_groups(layout, matrices, 1, [2, 3, 1]) fails :no_such_group(1)
  expect encode_groups(layout, matrices, 1, [6]) fails :no_such_group(0)
  expect encode_groups(layout, matrices, 1, [3, 2]) fails :too_few
  expect encode_groups(layout, matrices, 1, [5, 1, 1]) fails :too_many
  expect encode_groups(layout, matrices, 1, [5, 0, 1]) fails :no_such_group(1)
  expect encode_groups(layout, matrices, 1, []) fails :too_few
  expect encode_groups(layout, matrices, 1, [4, 1, 1]) fails :no_such_group(0)
  size = each(Int.min_value(), -1, Int.max_value())
  expect encode_groups(layout, matrices, 1, [size, 1]) fails :no_such_group(0)
}

test "bad matrices are reported before bad sizes" {
  layout = band(2, 1, 1)
  expect encode_groups(layout, [], 1, [2]) fails :wrong_entry_count(_)
  expect encode_groups(layout, [Complex {}, Complex {}], 1, []) fails :no_measured_neighbor(0)
}

test "of all the ways to divide a band, just those that a map gives are accepted" {
  layout = Layout.new(2, 1, [0, 1, 2, 3, 4, 5, 63, 64, 65, 127])
  var accepted = List<List<Int>>()
  for ends in 0..1 << 9 {
    var sizes: List<Int> = [1]
    for i in 0..9 {
      if (ends >> i) % 2 == 1 { sizes.push(1) } else { sizes[sizes.size - 1] += 1 }
    }

    feedback = encode_groups(layout, first_antenna(layout), 1, sizes) catch _ { continue }
    accepted.push(feedback.group_sizes)
  }

  expect accepted.sorted() == every_sizes(layout).sorted()
}

test "the groups, matrices and loss are those that the other end gets" (
  seed: u32,
  shape: Shape,
  precision: Precision,
  count: u8,
  drift: Drift,
) {
  var rng = random.new(seed)
  layout = any_layout(edit rng, shape, 1 + Int(count) % 150)
  matrices = any_matrices(edit rng, layout, drift.step)
  cuts = any_cuts(edit rng, layout)
  feedback = encode_groups(layout, matrices, precision, cuts.sizes)
  report = feedback.report
  expect feedback.kind == :uneven and feedback.precision == precision
  expect report[0] == 0x70 + precision and feedback.group_sizes == cuts.sizes

  var at = 0
  expect plain.read_sizes(layout.frequencies, report, edit at) == cuts.sizes
  at += cuts.sizes.size * shape.rotation_count() * (2 * precision + 2)
  padding = 8 * report.size - at
  expect 0 <= padding < 8 and plain.read_bits(report, edit at, padding) == 0

  expect feedback.matrices == decode(layout, report)
  expect_true_loss(layout, matrices, feedback.matrices, feedback.loss)
}

// Odd members make the coder look for a typical one, which mustn't reach the groups beside it.
test "each group has the matrix and the loss of an even report of its members alone" (
  seed: u32,
  shape: Shape,
  precision: Precision,
  count: u8,
) {
  var rng = random.new(seed)
  layout = any_layout(edit rng, shape, 1 + Int(count) % 150)
  given = mixed_matrices(edit rng, shape, layout.frequencies.size)
  feedback = encode_groups(layout, to_fixed(given), precision, any_cuts(edit rng, layout).sizes)
  var start = 0, lost = 0
  for size in feedback.group_sizes {
    alone = coded_alone(given[start..][..size], precision)
    expect feedback.matrices[start * shape.entry_count()..][..size * shape.entry_count()]
      == alone.matrices
    (start, lost) = (start + size, lost + alone.loss.lost)
  }

  expect feedback.loss.lost == lost
}

test "the groups of an even report give its matrices and its loss" {
  var rng = random.new(11)
  layout = band(4, 2, 320)
  matrices = to_fixed(mixed_matrices(edit rng, layout.shape, 320))
  setting = Setting { precision: each(1, 8), grouping: each(Grouping.all) }
  sizes = plain.even_sizes(layout.frequencies, setting.grouping.width)
  (even, uneven) = (
    encode_with(layout, matrices, setting),
    encode_groups(layout, matrices, setting.precision, sizes),
  )
  expect uneven.matrices == even.matrices and uneven.loss == even.loss
}

test "the lowest and the highest frequency have a group each, in either kind of report" {
  layout = Layout.new(2, 1, [-32_768, 32_767])
  matrices = [Complex { re: one }, Complex {}, Complex {}, Complex { re: one }]
  even = encode_with(layout, matrices, Setting { precision: 1, grouping: :by_64 })
  expect even.report == [0x61, 0x80] and even.loss.decibels().to_fixed(3) == "0.688"

  uneven = encode_groups(layout, matrices, 1, [1, 1])
  expect uneven.report == [0x71, 0x00, 0x02] and uneven.loss.decibels().to_fixed(3) == "0.688"
}
