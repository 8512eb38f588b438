// Times the coder on bands from a small one to the largest that a layout can have.

import steering { Layout }
import extra/timing
import ./room

data Case { antennas: Int, streams: Int, frequencies: Size, bit_limit: Int }

const cases = [
  Case { antennas: 2, streams: 1, frequencies: 52, bit_limit: 256 },
  Case { antennas: 4, streams: 2, frequencies: 242, bit_limit: 3000 },
  Case { antennas: 4, streams: 2, frequencies: 996, bit_limit: 100_000 },
  Case { antennas: 8, streams: 8, frequencies: 1992, bit_limit: 90_000 },
  Case { antennas: 8, streams: 8, frequencies: 65_536, bit_limit: 40_000_000 },
]

fn main() {
  for case in cases {
    frequencies = List.filled_by(case.frequencies, i => i16(i - case.frequencies / 2))
    layout = Layout.new(case.antennas, case.streams, frequencies)
    matrices = room.measure(layout, seed: 1)
    feedback = steering.encode(layout, matrices, case.bit_limit)
    (to_encode, to_decode) = (timing.inputs([matrices]), timing.inputs([feedback.report]))
    adaptive = steering.encode_adaptive(layout, matrices, case.bit_limit)
    (precision, sizes) = (adaptive.precision, adaptive.group_sizes)
    uneven = timing.inputs([steering.encode_groups(layout, matrices, precision, sizes).report])
    times = timing.run(timing.Options { rounds: 10 }, (edit bench) => {
      bench.time("encode", to_encode, input => steering.encode(layout, input, case.bit_limit))
      bench.time("decode", to_decode, input => steering.decode(layout, input))
      bench.time(
        "encode_adaptive",
        to_encode,
        input => steering.encode_adaptive(layout, input, case.bit_limit),
      )
      bench.time(
        "encode_groups",
        to_encode,
        input => steering.encode_groups(layout, input, precision, sizes),
      )
      bench.time("decode, uneven", uneven, input => steering.decode(layout, input))
    })

    Console.print(
      "{case.antennas} by {case.streams}, {case.frequencies} frequencies: {feedback.setting}"
    )
    Console.print(
      "{feedback.loss.decibels().to_fixed(4)} dB lost, or {adaptive.loss.decibels().to_fixed(4)} dB by encode_adaptive"
    )
    Console.print(times.text())
  }
}
