import random
import steering { Complex, Layout, Loss, Setting, Shape, encode_with, one }
import ./checks { expect_true_loss }
import ./plain
import ./samples { Drift, any_layout, any_matrices, band, to_plain }

test "a one-bit tilt loses what was worked by hand" {
  // The smallest tilt that one bit can name is 22.5 degrees, whose squared sine is 0.14645.
  setting = Setting { precision: 1, grouping: :by_1 }
  loss = encode_with(Layout.new(2, 1, [0]), [Complex { re: one }, Complex {}], setting).loss
  expect loss.fraction().to_fixed(3) == "0.146" and loss.decibels().to_fixed(2) == "0.69"
}

test "losing nothing is 0 dB, half is 3.01 dB, and everything is infinite" {
  expect Loss { lost: 0, possible: 8 }.decibels().to_fixed(2) == "0.00"
  expect Loss { lost: 4, possible: 8 }.decibels().to_fixed(2) == "3.01"
  expect Loss { lost: 9, possible: 8 }.decibels() == F64.infinity()
}

test "the loss is that of the returned matrices" (
  seed: u32,
  shape: Shape,
  setting: Setting,
  count: u8,
  drift: Drift,
) {
  var rng = random.new(seed)
  layout = any_layout(edit rng, shape, 1 + Int(count) % 80)
  matrices = any_matrices(edit rng, layout, drift.step)
  feedback = encode_with(layout, matrices, setting)
  expect_true_loss(layout, matrices, feedback.matrices, feedback.loss)
}

test "each bit of precision divides the loss by about four" {
  var rng = random.new(3)
  layout = band(4, 2, 200)
  matrices = any_matrices(edit rng, layout, 10.0)
  losses = [3, 4, 5, 6, 7, 8].map(precision => {
    encode_with(layout, matrices, Setting { precision, grouping: :by_1 }).loss.fraction()
  })

  for i in 1..losses.size { expect 3.5 < losses[i - 1] / losses[i] < 4.5 }
}

test "columns at the longest length, all alike or all perpendicular, overflow nothing" {
  layout = band(8, 8, 64)
  stride = each(0, 1)
  matrices = List.filled_by(64 * 64, i => {
    (position, antenna) = (i / 64, i % 8)
    Complex { im: if antenna == position * stride % 8 { -16_888 } else { 0 } }
  })

  feedback = encode_with(layout, matrices, Setting { precision: 8, grouping: :by_64 })
  expected = plain.loss(to_plain(layout, matrices), to_plain(layout, feedback.matrices))
  expect (expected - 0.875).abs() < 0.001
  expect_true_loss(layout, matrices, feedback.matrices, feedback.loss)
}
