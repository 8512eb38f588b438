// Runs the largest layout that there is: 8 antennas, 8 streams and every frequency.

import steering
import ./common { check_report, largest_room }

fn main() {
  (layout, matrices) = largest_room()

  // From the shortest report to the longest, with the most that each may lose, in decibels.
  for (bit_limit, most_loss) in [(114_696, 2.1), (2_000_000, 0.04), (33_030_152, 0.00014)] {
    feedback = steering.encode(layout, matrices, bit_limit)
    Console.print("{bit_limit} bits: {feedback.setting}, {feedback.loss.decibels()} dB")
    check_report(layout, matrices, feedback.report, feedback.matrices, feedback.loss, bit_limit)
    if feedback.loss.decibels() > most_loss { panic("too much is lost") }
  }

  // The search takes longest when there's room for every cut.
  for (bit_limit, most_loss) in [(114_696, 2.1), (2_000_000, 0.026), (Int.max_value(), 0.00014)] {
    feedback = steering.encode_adaptive(layout, matrices, bit_limit)
    Console.print(
      "{bit_limit} bits: {feedback.group_sizes.size} groups, {feedback.loss.decibels()} dB"
    )
    check_report(layout, matrices, feedback.report, feedback.matrices, feedback.loss, bit_limit)
    if feedback.loss.decibels() > most_loss { panic("too much is lost") }
  }

  // The longest report of all, whose map cuts everything.
  longest = steering.encode_groups(layout, matrices, 8, List.filled(1 << 16, 1))
  check_report(layout, matrices, longest.report, longest.matrices, longest.loss, 33_160_200)
  if longest.matrices != steering.encode(layout, matrices, Int.max_value()).matrices {
    panic("the same groups have other angles in an even report")
  }
}
