// Reports one room's steering directions under ever tighter bit limits.

import steering { Layout, NoRoom }
import ./room

fn main() {
  // A band of 242 subcarriers, with the three in the middle left out.
  frequencies = List.filled_by(245, i => i16(i - 122)).filter(frequency => frequency.abs() > 1)
  layout = Layout.new(antennas: 4, streams: 2, frequencies)
  matrices = room.measure(layout, seed: 1)

  Console.print("limit   used  loss (dB)  setting")
  for bit_limit in [20_000, 8000, 3000, 1000, 400, 150, 64] {
    limit = "{bit_limit}".pad_start(5)
    feedback = steering.encode(layout, matrices, bit_limit) catch NoRoom(problem) {
      Console.print("{limit}  {problem}")
      continue
    }

    used = "{8 * feedback.report.size}".pad_start(5)
    loss = feedback.loss.decibels().to_fixed(4).pad_start(9)
    Console.print("{limit}  {used}  {loss}  {feedback.setting}")

    // The other end needs only the layout and the report.
    if steering.decode(layout, feedback.report) != feedback.matrices {
      panic("the two ends disagree")
    }
  }
}
