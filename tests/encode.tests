import random
import steering { Complex, Layout, NoRoom, Setting, Shape, decode, encode, encode_with, one }
import ./checks { as_adaptive, every_even_feedback, expect_plain_choices }
import ./plain
import ./samples { Drift, any_layout, any_matrices, band, to_plain, with_fillable_blanks }

test "encode chooses as a plain search of every setting does" (
  seed: u32,
  shape: Shape,
  count: u8,
  drift: Drift,
) {
  var rng = random.new(seed)
  layout = any_layout(edit rng, shape, 1 + Int(count) % 50)
  matrices = any_matrices(edit rng, layout, drift.step)
  expect_best_even(edit rng, layout, matrices)
}

test "encode chooses as a plain search does in a band with blanks" (
  seed: u32,
  shape: Shape,
  count: u8,
  drift: Drift,
) {
  var rng = random.new(seed)
  layout = any_layout(edit rng, shape, 1 + Int(count) % 50)
  matrices = any_matrices(edit rng, layout, drift.step)
  blanked = with_fillable_blanks(edit rng, layout, matrices)
  expect_best_even(edit rng, layout, blanked)
}

fn expect_best_even(edit rng: random.Rng, layout: Layout, matrices: [Complex]) {
  expect_plain_choices(edit rng, every_even_feedback(layout, matrices), bit_limit => {
    as_adaptive(layout, encode(layout, matrices, bit_limit))
  })
}

test "no report that fits loses less, as the plain version decodes and measures it" {
  var rng = random.new(4)
  layout = band(3, 2, 52)
  matrices = any_matrices(edit rng, layout, 0.03)
  ideal = to_plain(layout, matrices)
  true_loss = every_even_feedback(layout, matrices).map(feedback => {
    (
      8 * feedback.report.size,
      plain.loss(ideal, plain.decode(3, 2, layout.frequencies, feedback.report)),
    )
  })

  for bit_limit in [24, 100, 300, 1000, 3000] {
    report = encode(layout, matrices, bit_limit).report
    chosen = plain.loss(ideal, plain.decode(3, 2, layout.frequencies, report))
    expect 8 * report.size <= bit_limit
    expect true_loss.all(((bits, loss)) => bits > bit_limit or loss >= chosen)
  }
}

test "directions that don't change are sent once, and finely" {
  var rng = random.new(5)
  layout = band(4, 2, 64)
  feedback = encode(layout, any_matrices(edit rng, layout, 0.0), Int.max_value())
  expect feedback.setting == Setting { precision: 8, grouping: :by_64 }
  expect decode(layout, feedback.report) == feedback.matrices
}

test "directions that have nothing in common aren't shared" {
  var rng = random.new(6)
  layout = band(4, 2, 64)
  feedback = encode(layout, any_matrices(edit rng, layout, 10.0), 8 + 64 * 5 * 6)
  expect feedback.setting == Setting { precision: 2, grouping: :by_1 }
}

test "a coarse setting wins if its steps happen to be right" {
  // A tilt and a phase of 22.5 degrees, which one bit can name exactly.
  column = [Complex { re: 15_137 }, Complex { re: 5793, im: 2399 }]
  expect encode(Layout.new(2, 1, [0]), column, 1000).setting.precision == 1
}

test "if two reports are as long and lose the same, the lower precision wins" {
  layout = Layout.new(2, 1, [0])
  column = [Complex { re: 15_142 }, Complex { re: 5110, im: 1822 }]
  coarse = encode_with(layout, column, Setting { precision: 1, grouping: :by_1 })
  fine = encode_with(layout, column, Setting { precision: 3, grouping: :by_1 })
  expect coarse.loss == fine.loss and coarse.report.size == fine.report.size
  expect encode(layout, column, bit_limit: 16) == coarse
}

test "a limit that nothing fits is refused, with what would do" {
  layout = Layout.new(2, 1, [0])
  column = [Complex { re: one }, Complex {}]
  bit_limit = each(Int.min_value(), -1, 0, 12, 15)
  expect encode(layout, column, bit_limit) fails NoRoom { bits_needed: 16, .. }
  expect encode(layout, column, 16).report.size == 2
}
