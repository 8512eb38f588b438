// Runs the largest layout with every stream but the last repeating the first, so that each group
// has the most repeats to set aside.

import steering { Setting }
import ./common { check_report, largest_room }

fn main() {
  (layout, whole) = largest_room()
  matrices =
    List.filled_by(whole.size, i => whole[if i % 64 < 56 { i / 64 * 64 + i % 8 } else { i }])
  feedback = steering.encode_with(layout, matrices, Setting { precision: 8, grouping: :by_2 })
  check_report(layout, matrices, feedback.report, feedback.matrices, feedback.loss, 16_515_080)

  // Only the six repeats are lost.
  if (feedback.loss.fraction() - 0.75).abs() > 0.0001 { panic("the last stream has lost signal") }
}
