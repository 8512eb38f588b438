// Bands of a real radio's size. The coder works on 16 groups at a time, and these take up to 125
// such batches, where the other tests take five at most.

import random
import steering { Grouping, Layout, Setting, Shape, decode, encode, encode_with }
import ./checks { expect_plain_matrices, expect_true_loss, usual_formula_error }
import ./plain
import ./samples { any_layout, any_matrices, any_report, band, to_plain }

data Band { shape: Shape, count: Size }

const bands = [
  Band { shape: Shape { antennas: 4, streams: 2 }, count: 242 },
  Band { shape: Shape { antennas: 3, streams: 3 }, count: 996 },
  Band { shape: Shape { antennas: 2, streams: 1 }, count: 1992 },
]

fn any_wide_layout(edit rng: random.Rng) -> Layout {
  wide = bands[each(0..bands.size)]
  any_layout(edit rng, wide.shape, wide.count)
}

test "each frequency of a wide band gets its own group's matrix" {
  var rng = random.new(7)
  layout = any_wide_layout(edit rng)
  setting = Setting { precision: each(1, 8), grouping: each(Grouping.all) }
  expect_plain_matrices(layout, any_report(edit rng, layout, setting), usual_formula_error)
}

test "each group of a wide band is coded from its own members, and its loss is counted" {
  var rng = random.new(8)
  layout = any_wide_layout(edit rng)
  grouping = each(Grouping.all)
  matrices = any_matrices(edit rng, layout, 0.02)
  feedback = encode_with(layout, matrices, Setting { precision: 8, grouping })
  (ideal, decoded) = (to_plain(layout, matrices), to_plain(layout, feedback.matrices))
  for i, shared in plain.shared(layout.frequencies, ideal, grouping.width) {
    expect plain.loss([shared], [decoded[i]]) < 1.0e-4
  }

  expect_true_loss(layout, matrices, feedback.matrices, feedback.loss, slack: 0.0)
}

test "the search's loss on a wide band is what the other end suffers" {
  var rng = random.new(9)
  layout = band(4, 2, 242)
  matrices = any_matrices(edit rng, layout, 0.05)
  feedback = encode(layout, matrices, each(100, 1000, 8000, 30_000))
  expect_plain_matrices(layout, feedback.report, usual_formula_error)
  expect_true_loss(layout, matrices, decode(layout, feedback.report), feedback.loss, slack: 0.0)
}
