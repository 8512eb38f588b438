// Turns antenna steering matrices into a short feedback report, and back.

pub module

// No call may crash a driver, so every index, sum and shift that it reaches has to be proved safe.
must not panic

import ./coder/adaptive
import ./coder/bands { Band }
import ./coder/decoder
import ./coder/encoder
import ./coder/layout
import ./coder/loss
import ./coder/maps
import ./coder/matrices
import ./coder/report as reports
import ./coder/setting

// What both ends agree on.
pub type Layout = layout.Layout
pub type Shape = layout.Shape
pub type Antennas = layout.Antennas
pub type Streams = layout.Streams
pub type Frequency = layout.Frequency
pub type Frequencies = layout.Frequencies

// What goes in, and what comes out.
pub type Complex = matrices.Complex
pub type Feedback = encoder.Feedback
pub type AdaptiveFeedback = adaptive.AdaptiveFeedback
pub type Kind = setting.Kind
pub type Loss = loss.Loss
pub type Setting = setting.Setting
pub type Precision = setting.Precision
pub type Grouping = setting.Grouping

// Failures, and their details.
pub type BadLayout = layout.BadLayout
pub type NoRoom = encoder.NoRoom
pub type BadMatrices = bands.BadMatrices
pub type WrongEntryCount = bands.WrongEntryCount
pub type Direction = bands.Direction
pub type BadSizes = maps.BadSizes
pub type BadReport = reports.BadReport
pub type WrongSize = reports.WrongSize

// The number 1, as a part of a Complex.
pub const one: i16 = matrices.one

// A decoded column's squared length is within this of 1, and its inner product with another is
// within this of 0.
pub const tolerance: F64 = matrices.tolerance

// The bits in a report that has this setting, with its header and its padding to whole bytes.
pub fn report_bits(layout: Layout, setting: Setting) -> Size {
  8 * reports.report_size(layout, setting)
}

// Makes a report with the setting that loses the least, of those that fit in `bit_limit` bits.
// `matrices` has a matrix for each active frequency, in order, each stored a column at a time.
// Here and in the other encoding calls, a matrix of zeros is a blank: its frequency wasn't
// measured. It needs a measured one less than 64 away. It's left out of the loss, and out of its
// group's angles too, unless the group has only blanks, which are then filled from the nearest.
pub fn encode(layout: Layout, matrices: [Complex], bit_limit: Int) -> Feedback
    fails BadMatrices | NoRoom {
  claim if succeeds { 8 * result.report.size <= bit_limit }
  claim if succeeds { decode(layout, result.report) == result.matrices }

  // The loss is that of the returned matrices.
  claim if succeeds {
    loss.is_true_loss(result.loss, layout, matrices, result.matrices)
  }

  // No setting that fits loses less.
  claim if succeeds {
    every other: Setting {
      if encode_with(layout, matrices, other) returns rival {
        if 8 * rival.report.size <= bit_limit { result.loss.lost <= rival.loss.lost }
      }
    }
  }

  // The search's shortcuts don't change the report or its loss.
  claim if succeeds {
    if encode_with(layout, matrices, result.setting) returns same { same == result }
  }

  claim (fails BadMatrices(_)) == not bands.are_valid(layout, matrices)
  claim if fails BadMatrices(problem) { bands.is_true_refusal(layout, matrices, problem) }
  claim if fails NoRoom(_) {
    every other: Setting { report_bits(layout, other) > bit_limit }
  }

  // The refusal says the least that would do.
  claim if fails NoRoom(problem) {
    problem.bits_needed == report_bits(layout, Setting { precision: 1, grouping: :by_64 })
      and every other: Setting { report_bits(layout, other) >= problem.bits_needed }
  }

  claim never panics
  claim terminates

  encoder.encode(Band.new(layout, matrices), bit_limit)
}

// Makes a report with the given setting, however long that is.
pub fn encode_with(layout: Layout, matrices: [Complex], setting: Setting) -> Feedback
    fails BadMatrices {
  claim succeeds == bands.are_valid(layout, matrices)
  claim if fails BadMatrices(problem) { bands.is_true_refusal(layout, matrices, problem) }
  claim if succeeds {
    8 * result.report.size == report_bits(layout, setting)
      and if Band.new(layout, matrices) returns band {
        result.loss.lost == loss.whole_loss(band, setting)
      }
  }

  claim if succeeds {
    result.setting == setting and decode(layout, result.report) == result.matrices
  }

  claim if succeeds {
    loss.is_true_loss(result.loss, layout, matrices, result.matrices)
  }

  claim never panics
  claim terminates

  encoder.encode_with(Band.new(layout, matrices), setting)
}

// Makes the report that loses the least, of all the even and uneven ones that fit in `bit_limit`
// bits.
pub fn encode_adaptive(layout: Layout, matrices: [Complex], bit_limit: Int) -> AdaptiveFeedback
    fails BadMatrices | NoRoom {
  claim if succeeds { 8 * result.report.size <= bit_limit }
  claim if succeeds { decode(layout, result.report) == result.matrices }
  claim if succeeds {
    loss.is_true_loss(result.loss, layout, matrices, result.matrices)
  }

  // The kind, the precision and the groups are those that the other end reads from the report.
  claim if succeeds { adaptive.describes_report(layout, result) }

  // No even report that fits loses less, and no uneven one does.
  claim if succeeds {
    every other: Setting {
      if encode_with(layout, matrices, other) returns rival {
        if 8 * rival.report.size <= bit_limit { result.loss.lost <= rival.loss.lost }
      }
    }
  }

  claim if succeeds {
    every precision: Precision {
      every sizes: List<Int> {
        if encode_groups(layout, matrices, precision, sizes) returns rival {
          if 8 * rival.report.size <= bit_limit { result.loss.lost <= rival.loss.lost }
        }
      }
    }
  }

  // The same, said of maps, and the report is itself one of those that fit.
  claim if succeeds {
    if Band.new(layout, matrices) returns band {
      adaptive.is_best(result.loss.lost, band, bit_limit)
    }
  }

  // It refuses just as `encode` does, and then no uneven report would have fitted either.
  claim (fails BadMatrices(_)) == not bands.are_valid(layout, matrices)
  claim if fails BadMatrices(problem) { bands.is_true_refusal(layout, matrices, problem) }
  spec shortest = report_bits(layout, Setting { precision: 1, grouping: :by_64 })
  claim succeeds == (bands.are_valid(layout, matrices) and shortest <= bit_limit)
  claim if fails NoRoom(problem) { problem.bits_needed == shortest }

  claim never panics
  claim terminates

  adaptive.encode_adaptive(Band.new(layout, matrices), bit_limit)
}

// A larger limit never costs signal.
pub proof fn more_bits_lose_no_more(layout: Layout, matrices: [Complex], fewer: Int, more: Int) {
  require fewer <= more

  claim if encode_adaptive(layout, matrices, fewer) returns tight {
    encode_adaptive(layout, matrices, more).loss.lost <= tight.loss.lost
  }
}

// A blank adds nothing to either power in the loss, whatever matrix the other end gets for it.
pub proof fn blanks_add_no_loss(layout: Layout, matrices: [Complex], sent: [Complex]) {
  require matrices.size == layout.entry_count()

  claim encoder.counts_only_measured(layout.shape, matrices, sent, layout.frequencies.size)

  encoder.blanks_add_nothing(layout.shape, matrices, sent, layout.frequencies.size)
}

// Makes the uneven report whose groups have these numbers of active frequencies, lowest first,
// however long that is.
pub fn encode_groups(
  layout: Layout,
  matrices: [Complex],
  precision: Precision,
  group_sizes: [Int],
) -> AdaptiveFeedback fails BadMatrices | BadSizes {
  claim (fails BadMatrices(_)) == not bands.are_valid(layout, matrices)
  claim if fails BadMatrices(problem) { bands.is_true_refusal(layout, matrices, problem) }
  claim succeeds
    == (bands.are_valid(layout, matrices)
      and any map: List<Bool> { maps.gives_sizes(layout, map, group_sizes) })
  claim if succeeds {
    result.kind == :uneven and result.precision == precision and result.group_sizes == group_sizes
  }

  claim if succeeds { adaptive.describes_report(layout, result) }
  claim if succeeds { decode(layout, result.report) == result.matrices }
  claim if succeeds {
    loss.is_true_loss(result.loss, layout, matrices, result.matrices)
  }

  // No uneven report is shorter than the one that `NoRoom` tells of.
  claim if succeeds {
    8 * result.report.size >= report_bits(layout, Setting { precision: 1, grouping: :by_64 })
  }

  claim never panics
  claim terminates

  adaptive.encode_groups(Band.new(layout, matrices), precision, group_sizes)
}

// Takes a report of either kind, and returns a matrix for each active frequency, in order. Each is
// stored a column at a time.
pub fn decode(layout: Layout, report: [u8]) -> List<Complex> fails BadReport {
  claim succeeds == reports.is_well_formed(layout, report)
  claim if succeeds {
    result.size == layout.frequencies.size * layout.shape.antennas * layout.shape.streams
  }

  // Each frequency gets the matrix that its own group's bits describe.
  claim if succeeds { decoder.follows_report(layout, report, result) }
  claim if succeeds {
    decoder.are_within_tolerance(layout, result) and tolerance == 0.006
  }

  claim never panics
  claim terminates

  decoder.decode(layout, report)
}
