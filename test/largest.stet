// Runs the largest layout that there is: 8 antennas, 8 streams and every frequency.

import steering { Complex, Layout, Loss }
import ../demo/room

fn main() {
  layout = Layout.new(8, 8, List.filled_by(1 << 16, i => i16(i - (1 << 15))))
  matrices = room.measure(layout, seed: 1)

  // From the shortest report to the longest, with the most that each may lose, in decibels.
  for (bit_limit, most_loss) in [(114_696, 2.1), (2_000_000, 0.04), (33_030_152, 0.00014)] {
    feedback = steering.encode(layout, matrices, bit_limit)
    Console.print("{bit_limit} bits: {feedback.setting}, {feedback.loss.decibels()} dB")
    check_report(layout, matrices, feedback.report, feedback.matrices, feedback.loss, bit_limit)
    if feedback.loss.decibels() > most_loss { panic("too much is lost") }
  }

  // The search takes longest when there's room for every cut.
  for (bit_limit, most_loss) in [(114_696, 2.1), (2_000_000, 0.026), (Int.max_value(), 0.00014)] {
    feedback = steering.encode_adaptive(layout, matrices, bit_limit)
    Console.print(
      "{bit_limit} bits: {feedback.group_sizes.size} groups, {feedback.loss.decibels()} dB"
    )
    check_report(layout, matrices, feedback.report, feedback.matrices, feedback.loss, bit_limit)
    if feedback.loss.decibels() > most_loss { panic("too much is lost") }
  }

  // The longest report of all, whose map cuts everything.
  longest = steering.encode_groups(layout, matrices, 8, List.filled(1 << 16, 1))
  check_report(layout, matrices, longest.report, longest.matrices, longest.loss, 33_160_200)
  if longest.matrices != steering.encode(layout, matrices, Int.max_value()).matrices {
    panic("the same groups have other angles in an even report")
  }
}

fn check_report(
  layout: Layout,
  ideal: [Complex],
  report: [u8],
  told: [Complex],
  loss: Loss,
  bit_limit: Int,
) {
  if 8 * report.size > bit_limit { panic("the report is too long") }
  if steering.decode(layout, report) != told { panic("the two ends disagree") }

  measured = lost_fraction(ideal, told)
  if (loss.fraction() - measured).abs() > measured / 1000.0 {
    panic("the loss isn't that of the returned matrices")
  }
}

// The mean share of a column's power that misses its ideal direction, in floating point.
fn lost_fraction(ideal: [Complex], actual: [Complex]) -> F64 {
  var total = 0.0
  for start in 0..ideal.size by 8 {
    (v, w) = (ideal[start..start + 8], actual[start..start + 8])
    total += 1.0 - overlap(v, w).powi(2) / (overlap(v, v) * overlap(w, w))
  }

  total / F64(ideal.size / 8)
}

// The size of two columns' inner product.
fn overlap(a: [Complex], b: [Complex]) -> F64 {
  var re = 0.0, im = 0.0
  for i, x in a {
    re += F64(x.re) * F64(b[i].re) + F64(x.im) * F64(b[i].im)
    im += F64(x.re) * F64(b[i].im) - F64(x.im) * F64(b[i].re)
  }

  re.hypot(im)
}
