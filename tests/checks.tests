// What several tests ask of the coder's answers.

import random
import steering {
  AdaptiveFeedback, BadMatrices, Complex, Feedback, Grouping, Layout, Loss, NoRoom, Setting, decode,
  encode_with,
}
import ./plain
import ./samples { to_plain }

// The coder rounds each frequency's loss down to a unit of 2^-32, which shows if it's nearly
// nothing.
const loss_rounding = 1.0e-9

// The loss that's told has to be the plain version's, to a thousandth of itself.
pub fn expect_true_loss(
  layout: Layout,
  given: [Complex],
  sent: [Complex],
  told: Loss,
  slack: F64 = loss_rounding,
) {
  expected = plain.loss(to_plain(layout, given), to_plain(layout, sent))
  expect (told.fraction() - expected).abs() <= expected / 1000.0 + slack
}

// README.md's bound on how far a decoded entry is from the formula's. In units of 2^-15, a rotation
// moves a column by at most 0.71 for each of its two turns from the table, 1 for rounding the
// tilt's four parts, and 0.71 for rounding the phase's two. Later rotations keep that error's
// length. So 28 of them, and 1.42 for dropping the last bit, come to 90 at most, which is 0.0028.
pub const formula_bound = 0.003

// A random report's roundings mostly cancel, so it's held to far less, which notices worse
// arithmetic. Nearly every one is within this.
pub const usual_formula_error = 0.0003

// But about 1 in 75,000 of 8 x 8 is over that, with up to 0.00032. A test that draws many reports
// of every shape has to allow for those.
pub const rare_formula_error = 0.0004

// Each frequency has to get the matrix that the plain version decodes, within `most_error`, and
// directions that are well within the tolerance.
pub fn expect_plain_matrices(layout: Layout, report: [u8], most_error: F64) {
  found = to_plain(layout, decode(layout, report))
  expected = plain.decode(layout.shape.antennas, layout.shape.streams, layout.frequencies, report)
  expect found.size == layout.frequencies.size and expected.size == found.size
  for i, matrix in found {
    expect plain.distance(matrix, expected[i]) < most_error
    expect plain.orthonormal_error(matrix) < 0.001
  }
}

// An even report's feedback, in the form that both kinds have.
pub fn as_adaptive(layout: Layout, even: Feedback) -> AdaptiveFeedback {
  AdaptiveFeedback {
    report: even.report,
    kind: :even(even.setting.grouping),
    precision: even.setting.precision,
    group_sizes: plain.even_sizes(layout.frequencies, even.setting.grouping.width),
    matrices: even.matrices,
    loss: even.loss,
  }
}

// Every even report, in the order in which they win ties of loss and length.
pub fn every_even_feedback(layout: Layout, matrices: [Complex]) -> List<AdaptiveFeedback> {
  var all = List<AdaptiveFeedback>()
  for grouping in Grouping.all {
    for precision in 1..=8 {
      all.push(as_adaptive(layout, encode_with(layout, matrices, Setting { precision, grouping })))
    }
  }

  all
}

// Given a bit limit, `search` has to choose the first of `all` that fits and loses the least, and
// then is the shortest.
pub fn expect_plain_choices(
  edit rng: random.Rng,
  all: [AdaptiveFeedback],
  search: fn(Int) -> AdaptiveFeedback fails BadMatrices | NoRoom,
) {
  // The limits are at a report's very length, and a bit short of it.
  for _ in 0..8 {
    bit_limit = 8 * all[rng.below(all.size)].report.size - rng.below(2)
    fitting = all.filter(feedback => 8 * feedback.report.size <= bit_limit)
    if fitting.min_by(feedback => (feedback.loss.lost, feedback.report.size)) is some(best) {
      expect search(bit_limit) == best
    } else {
      expect search(bit_limit) fails NoRoom { .. }
    }
  }
}
