// Runs the largest layout that there is: 8 antennas, 8 streams and every frequency.

import steering { Layout }
import ../demo/room

fn main() {
  layout = Layout.new(8, 8, List.filled_by(1 << 16, i => i16(i - (1 << 15))))
  matrices = room.measure(layout, seed: 1)

  // From the shortest report to the longest, with the most that each may lose, in decibels.
  for (bit_limit, most_loss) in [(114_696, 2.1), (2_000_000, 0.04), (33_030_152, 0.00014)] {
    feedback = steering.encode(layout, matrices, bit_limit)
    Console.print("{bit_limit} bits: {feedback.setting}, {feedback.loss.decibels()} dB")
    if 8 * feedback.report.size > bit_limit { panic("the report is too long") }
    if feedback.loss.decibels() > most_loss { panic("too much is lost") }
    if steering.decode(layout, feedback.report) != feedback.matrices {
      panic("the two ends disagree")
    }
  }
}
