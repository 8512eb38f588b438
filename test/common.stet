// What the scripts share: the largest layout, and what they ask of every report for it.

import steering { Complex, Layout, Loss }
import ../demo/room

// 8 antennas, 8 streams and every frequency, with a room's matrices for them.
pub fn largest_room() -> (Layout, List<Complex>) {
  layout = Layout.new(8, 8, List.filled_by(1 << 16, i => i16(i - (1 << 15))))
  matrices = room.measure(layout, seed: 1)
  (layout, matrices)
}

pub fn check_report(
  layout: Layout,
  ideal: [Complex],
  report: [u8],
  told: [Complex],
  loss: Loss,
  bit_limit: Int,
) {
  if 8 * report.size > bit_limit { panic("the report is too long") }
  if steering.decode(layout, report) != told { panic("the two ends disagree") }

  measured = lost_fraction(ideal, told)
  if (loss.fraction() - measured).abs() > measured / 1000.0 {
    panic("the loss isn't that of the returned matrices")
  }
}

// The mean share of a measured column's power that misses its ideal direction, in floating point.
fn lost_fraction(ideal: [Complex], actual: [Complex]) -> F64 {
  var total = 0.0, count = 0
  for start in 0..ideal.size by 8 {
    (v, w) = (ideal[start..start + 8], actual[start..start + 8])
    if overlap(v, v) == 0.0 { continue }
    total += 1.0 - overlap(v, w).powi(2) / (overlap(v, v) * overlap(w, w))
    count += 1
  }

  total / F64(count)
}

// The size of two columns' inner product.
fn overlap(a: [Complex], b: [Complex]) -> F64 {
  var re = 0.0, im = 0.0
  for i, x in a {
    re += F64(x.re) * F64(b[i].re) + F64(x.im) * F64(b[i].im)
    im += F64(x.re) * F64(b[i].im) - F64(x.im) * F64(b[i].re)
  }

  re.hypot(im)
}
