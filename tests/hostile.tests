// Input that no real receiver or room would give.

import random
import steering { Complex, Layout, Setting, Shape, decode, encode, report_bits, tolerance }
import ./checks { expect_true_loss }
import ./plain { Number }
import ./samples { any_layout, to_fixed, to_plain }

// Columns are drawn from a small pool, so they repeat within a matrix and among neighbors. They
// have many zeros, and are as long or as short as is allowed.
fn awkward_matrices(edit rng: random.Rng, layout: Layout) -> List<Complex> {
  antennas = layout.shape.antennas
  pool = List.filled_by(1 + rng.below(4), _ => {
    var column =
      List.filled_by(antennas, _ => Number { re: F64(rng.below(3) - 1), im: F64(rng.below(2)) })
    column[rng.below(antennas)] = plain.phase(F64(rng.below(8)))
    length = if rng.chance(0.5) { 0.969 } else { 1.03 }
    plain.orthonormal([column])[0].map(x => x.scaled(length))
  })

  to_fixed(
    layout.frequencies.map(
      _ => List.filled_by(layout.shape.streams, _ => pool[rng.below(pool.size)])
    )
  )
}

test "awkward matrices still give a sound report" (
  seed: u32,
  shape: Shape,
  setting: Setting,
  count: u8,
) {
  var rng = random.new(seed)
  layout = any_layout(edit rng, shape, 1 + Int(count) % 70)
  matrices = awkward_matrices(edit rng, layout)
  feedback = encode(layout, matrices, report_bits(layout, setting))
  decoded = to_plain(layout, feedback.matrices)
  expect decoded.all(matrix => plain.orthonormal_error(matrix) < tolerance)
  expect_true_loss(layout, matrices, feedback.matrices, feedback.loss)
}

test "any bytes are refused or give sound directions" (shape: Shape, header: u8, body: List<u8>) {
  layout = Layout.new(shape.antennas, shape.streams, [0, 1, 70])
  report = concat([[header], body])
  for size in 0..=min(report.size, 200) {
    matrices = decode(layout, report[..size]) catch _ { continue }
    expect to_plain(layout, matrices).all(matrix => plain.orthonormal_error(matrix) < tolerance)
  }
}
