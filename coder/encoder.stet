// What the receiver does with its matrices.

import ./decoder { decode }
import ./layout { Frequency, Layout }
import ./loss { Loss, lost_power }
import ./matrices { Complex, one }
import ./report { pack, report_size }
import ./search { choose }
import ./setting { Setting }
import ./sharing { Batch }

pub data Feedback {
  report: List<u8>,
  setting: Setting,
  // What the other end gets by decoding the report.
  matrices: List<Complex>,
  // What steering with those matrices costs, compared with the ones that were given.
  loss: Loss,
}

pub type BadMatrices = wrong_entry_count(WrongEntryCount) | not_unit_length(Direction)

pub data WrongEntryCount { expected: Size, found: Size }

// One column of one matrix. Streams count from 0.
pub data Direction { frequency: Frequency, stream: Size }

BadMatrices is Shown {
  fn text(self) -> Text {
    match self {
      :wrong_entry_count(count) => "the layout needs {count.expected} entries, not {count.found}"
      :not_unit_length(column) =>
        "stream {column.stream} at frequency {column.frequency} isn't of unit length"
    }
  }
}

// `bits_needed` is the length of the shortest report that there is for the layout.
pub data NoRoom { bit_limit: Int, bits_needed: Size }

NoRoom is Shown {
  fn text(self) -> Text {
    "the shortest report takes {@bits_needed} bits, but the limit is {@bit_limit}"
  }
}

const shortest = Setting { precision: 1, grouping: :by_64 }

// The squared length of a unit column.
const unit_power = Int(one) * Int(one)

// Allows for a receiver that has only 8 bits for a part. A column that's further off was probably
// given in the wrong scale, and would overflow the arithmetic or be miscounted in the loss.
const power_margin = unit_power / 16

// Whether there's a whole matrix for each frequency, and each column's squared length is within
// 1/16 of 1.
pub spec fn are_valid(layout: Layout, matrices: [Complex]) -> Bool {
  (antennas, columns) = (layout.shape.antennas, layout.frequencies.size * layout.shape.streams)
  matrices.size == columns * antennas and every column in 0..columns {
    15 << 24
      <= matrices[column * antennas..][..antennas].sum(x => x.re * x.re + x.im * x.im)
      <= 17 << 24
  }
}

// Checks the matrices, and returns the power that they'd deliver, with 32 bits after the point.
fn possible_power(layout: Layout, matrices: [Complex]) -> Size fails BadMatrices {
  claim succeeds == are_valid(layout, matrices)

  if matrices.size != layout.entry_count() {
    fail :wrong_entry_count(WrongEntryCount {
      expected: layout.entry_count(),
      found: matrices.size,
    })
  }

  (antennas, streams) = (layout.shape.antennas, layout.shape.streams)
  var total: Size = 0
  for column in 0..layout.frequencies.size * streams {
    var power = 0
    for x in matrices[column * antennas..][..antennas] {
      power += Int(x.re) * x.re + Int(x.im) * x.im
    }

    if (power - unit_power).abs() > power_margin {
      frequency = layout.frequencies[column / streams]
      fail :not_unit_length(Direction { frequency, stream: column % streams })
    }

    total += power << 4
  }

  total
}

pub fn encode(layout: Layout, matrices: [Complex], bit_limit: Int) -> Feedback
    fails BadMatrices | NoRoom {
  possible = possible_power(layout, matrices)
  choice = choose(layout, matrices, bit_limit)
    else fail NoRoom { bit_limit, bits_needed: 8 * report_size(layout, shortest) }
  feedback(layout, choice.trial.setting, choice.batches, Loss { lost: choice.trial.lost, possible })
}

pub fn encode_with(layout: Layout, matrices: [Complex], setting: Setting) -> Feedback
    fails BadMatrices {
  possible = possible_power(layout, matrices)
  var batches = List<Batch>()
  lost = lost_power(layout, matrices, setting, edit batches) else panic("there was no limit")
  feedback(layout, setting, batches, Loss { lost, possible })
}

fn feedback(layout: Layout, setting: Setting, batches: [Batch], loss: Loss) -> Feedback {
  report = pack(layout, setting, batches.flat_map(batch => copy batch.rotations))
  matrices = decode(layout, report) catch _ { panic("a packed report is well formed") }
  Feedback { report, setting, matrices, loss }
}
