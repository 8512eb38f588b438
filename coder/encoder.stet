// What the receiver does with its matrices.

import ./batches { Batch, batch_count }
import ./blanks {
  Filling, column_is_in_entries, entries_at, fill_blanks, has_measured_neighbor, is_blank,
  is_measured,
}
import ./columns { are_in_range, silence }
import ./decoder { decode, follow_groups }
import ./fixed_point { lanes }
import ./layout { Frequency, Layout, Shape, widest_groups_are_fewest }
import ./loss {
  Loss, are_first_batches, batches_lose_truly, follow_batches, frequency_loss, lost_power,
  true_loss, true_loss_is_small, whole_loss,
}
import ./matrices { Complex, are_expanded, column_at, group_rotations, one }
import ./model
import ./report { even_format, is_report_for, pack, packed_rotations_are_reported, report_size }
import ./rotations { Rotations, have_small_tilts, rotations_in }
import ./search { choose }
import ./setting { Precision, Setting }
import ./vectors { dot, dot_of_first }

part proofs/encoder

pub data Feedback {
  report: List<u8>,
  setting: Setting,
  // What the other end gets by decoding the report.
  matrices: List<Complex>,
  // What steering with those matrices costs, compared with the ones that were given.
  loss: Loss,
}

pub type BadMatrices =
  | wrong_entry_count(WrongEntryCount)
  | not_unit_length(Direction)
  | no_measured_neighbor(Frequency)

pub data WrongEntryCount { expected: Size, found: Size }

// One column of one matrix. Streams count from 0.
pub data Direction { frequency: Frequency, stream: Size }

BadMatrices is Shown {
  fn text(self) -> Text {
    match self {
      :wrong_entry_count(count) => "the layout needs {count.expected} entries, not {count.found}"
      :not_unit_length(column) =>
        "stream {column.stream} at frequency {column.frequency} isn't of unit length"
      :no_measured_neighbor(frequency) =>
        "frequency {frequency} is blank, and no measured frequency is less than 64 away"
    }
  }
}

// `bits_needed` is the length of the shortest report that there is for the layout.
pub data NoRoom { bit_limit: Int, bits_needed: Size }

NoRoom is Shown {
  fn text(self) -> Text {
    "the shortest report takes {@bits_needed} bits, but the limit is {@bit_limit}"
  }
}

const shortest = Setting { precision: 1, grouping: :by_64 }

// The squared length of a unit column.
const unit_power = Int(one) * Int(one)

// Allows for a receiver that has only 8 bits for a part. A column that's further off was probably
// given in the wrong scale, and would overflow the arithmetic or be miscounted in the loss.
const power_margin = unit_power / 16

// Whether there's a whole matrix for each frequency, and each column's squared length is within
// 1/16 of 1, unless it's in a blank that has a measured neighbor.
pub spec fn are_valid(layout: Layout, matrices: [Complex]) -> Bool {
  (antennas, columns) = (layout.shape.antennas, layout.frequencies.size * layout.shape.streams)
  matrices.size == columns * antennas
    and every column in 0..columns { is_valid_column(layout, matrices, column) }
}

spec fn is_valid_column(layout: Layout, matrices: [Complex], column: Size) -> Bool {
  require (column + 1) * layout.shape.antennas <= matrices.size

  position = column / layout.shape.streams
  if is_measured(layout.shape, matrices, position) {
    15 << 24 <= column_power(matrices, layout.shape.antennas, column) <= 17 << 24
  } else {
    has_measured_neighbor(layout, matrices, position)
  }
}

// Whether a refusal names the first thing that's wrong with the matrices, and says what that is.
pub spec fn is_true_refusal(layout: Layout, matrices: [Complex], problem: BadMatrices) -> Bool {
  if matrices.size != layout.entry_count() {
    return problem is :wrong_entry_count(count)
      and count.expected == layout.entry_count()
      and count.found == matrices.size
  }

  streams = layout.shape.streams
  any column in 0..layout.frequencies.size * streams {
    frequency = layout.frequencies[column / streams]
    (every earlier in 0..column { is_valid_column(layout, matrices, earlier) })
      and not is_valid_column(layout, matrices, column)
      and if is_measured(layout.shape, matrices, column / streams) {
        problem is :not_unit_length(named)
          and named.frequency == frequency
          and named.stream == column % streams
      } else {
        problem is :no_measured_neighbor(named) and named == frequency
      }
  }
}

spec fn column_power(matrices: [Complex], antennas: Size, column: Size) -> Int {
  require (column + 1) * antennas <= matrices.size

  total_power(matrices[column * antennas..][..antennas])
}

// The sum of the entries' squared lengths, with 28 bits after the point.
pub spec fn total_power(entries: [Complex]) -> Int { entries.sum(x => x.re * x.re + x.im * x.im) }

// Checks the matrices, and returns their filling and the power that they'd deliver, with 32 bits
// after the point.
internal fn prepare(layout: Layout, matrices: [Complex]) -> (Filling, Size) fails BadMatrices {
  claim succeeds == are_valid(layout, matrices)
  claim if fails BadMatrices(problem) { is_true_refusal(layout, matrices, problem) }
  claim if succeeds { result.1 == 16 * total_power(matrices) and result.1 > 0 }
  claim if succeeds { result.0.is_for(layout, matrices) }

  if matrices.size != layout.entry_count() {
    fail :wrong_entry_count(WrongEntryCount {
      expected: layout.entry_count(),
      found: matrices.size,
    })
  }

  (antennas, streams) = (layout.shape.antennas, layout.shape.streams)
  var filling = Filling.no_blanks, total: Size = 0
  for column in 0..layout.frequencies.size * streams {
    invariant total == 16 * total_power(matrices[..column * antennas]) and total <= column << 33
    invariant every done in 0..column { is_valid_column(layout, matrices, done) }
    invariant total > 0
      or every done in 0..column { not is_measured(layout.shape, matrices, done / streams) }
    invariant filling.is_for(layout, matrices)
      or (filling is :no_blanks
        and every done in 0..column { is_measured(layout.shape, matrices, done / streams) })

    var power = 0
    for x in matrices[column * antennas..][..antennas] {
      power += Int(x.re) * x.re + Int(x.im) * x.im
    }

    prove power == column_power(matrices, antennas, column)
    proof blank_has_no_power(layout, matrices, column)
    if (power - unit_power).abs() > power_margin {
      (position, stream) = (column / streams, column % streams)
      frequency = layout.frequencies[position]
      if not is_blank(layout.shape, matrices, position) {
        fail :not_unit_length(Direction { frequency, stream })
      }

      // Blanks aren't looked for until now, so a band that has none pays nothing for them.
      if filling is :no_blanks { filling = fill_blanks(layout, matrices) }
      if filling is :sources(sources) and sources[position] is none {
        fail :no_measured_neighbor(frequency)
      }
    }

    total += power << 4
  }

  // What holds for every column holds for every frequency.
  prove every position in 0..layout.frequencies.size {
    if is_measured(layout.shape, matrices, position) {
      total > 0
    } else {
      filling.is_for(layout, matrices)
    }
  } by {
    index_splits(position, 0, streams)
  }

  (filling, total)
}

// Whether the loss is that of steering with the feedback's matrices in place of the given ones.
pub spec fn has_true_loss(layout: Layout, matrices: [Complex], answer: Feedback) -> Bool {
  answer.loss.lost == true_loss(layout.shape, matrices, answer.matrices, layout.frequencies.size)
    and answer.loss.possible == 16 * total_power(matrices)
}

// Whether the powers that `has_true_loss` adds up, over the first `count` frequencies, are those of
// the measured ones alone.
pub spec fn counts_only_measured(
  shape: Shape,
  ideal: [Complex],
  actual: [Complex],
  count: Size,
) -> Bool {
  require count * shape.entry_count() <= ideal.size

  measured = range_list(0, count).filter(position => is_measured(shape, ideal, position))
  true_loss(shape, ideal, actual, count)
      == measured.sum(position => frequency_loss(shape, ideal, actual, position))
    and total_power(ideal[..count * shape.entry_count()])
      == measured.sum(position => total_power(entries_at(shape, ideal, position)))
}

pub fn encode(layout: Layout, matrices: [Complex], bit_limit: Int) -> Feedback
    fails BadMatrices | NoRoom {
  claim if succeeds {
    is_report_for(layout, result.setting, result.report)
      and 8 * result.report.size <= bit_limit
      and has_true_loss(layout, matrices, result)
      and decode(layout, result.report) == result.matrices
  }

  claim if succeeds {
    result.loss.lost == whole_loss(layout, matrices, result.setting) and every other: Setting {
      if 8 * report_size(layout, other) <= bit_limit {
        result.loss.lost <= whole_loss(layout, matrices, other)
      }
    }
  }

  claim succeeds == (are_valid(layout, matrices) and 8 * report_size(layout, shortest) <= bit_limit)

  (filling, possible) = prepare(layout, matrices)
  proof valid_matrices_are_in_range(layout, matrices)
  proof shortest_is_shortest(layout)
  choice = choose(layout, matrices, filling, bit_limit)
    else fail NoRoom { bit_limit, bits_needed: 8 * report_size(layout, shortest) }
  feedback(layout, matrices, choice.trial.setting, choice.batches, choice.trial.lost, possible)
}

pub fn encode_with(layout: Layout, matrices: [Complex], setting: Setting) -> Feedback
    fails BadMatrices {
  (filling, possible) = prepare(layout, matrices)
  proof valid_matrices_are_in_range(layout, matrices)
  var batches = List<Batch>()
  lost =
    lost_power(layout, matrices, filling, setting, edit batches) else panic("there was no limit")
  feedback(layout, matrices, setting, batches, lost, possible)
}

fn feedback(
  layout: Layout,
  ideal: [Complex],
  setting: Setting,
  batches: [Batch],
  lost: Int,
  possible: Size,
) -> Feedback {
  require possible > 0
  proved require are_in_range(layout, ideal) and lost == whole_loss(layout, ideal, setting)
  proved require batches.size == batch_count(layout, setting.grouping)
    and are_first_batches(batches, layout, ideal, setting.grouping)

  claim result.loss.lost == true_loss(layout.shape, ideal, result.matrices, layout.frequencies.size)
  claim result.setting == setting and result.loss.lost == lost and result.loss.possible == possible
  claim is_report_for(layout, setting, result.report)
    and decode(layout, result.report) == result.matrices

  rotations = all_rotations(layout.shape, batches)
  report = pack(layout, setting, rotations)
  matrices = decode(layout, report) catch _ { panic("a packed report is well formed") }

  spec groups = layout.groups(setting.grouping)
  prove follow_groups(matrices, groups, report, even_format(layout, setting))
  proof packed_rotations_are_reported(report, rotations, even_format(layout, setting), groups.size)
  prove follow_batches(matrices, layout.shape, groups, batches, setting.precision) by {
    joined_rotations_are_batches(rotations, layout.shape, batches, setting.precision)
    prove groups.size <= batches.size * lanes
    prove are_expanded(matrices, layout.shape, groups, rotations, setting.precision, groups.size)
  }

  proof batches_lose_truly(layout, ideal, matrices, setting, batches, batches.size)
  proof decoded_matrices_are_in_range(layout, matrices)
  proof true_loss_is_small(layout, ideal, matrices)
  Feedback { report, setting, matrices, loss: Loss { lost, possible } }
}

fn all_rotations(shape: Shape, batches: [Batch]) -> List<Rotations> {
  proved require batches.size <= 1 << 16 and every batch in batches { batch.shape == shape }

  claim are_joined(result, shape, batches) and have_small_tilts(result)

  var rotations = List<Rotations>()
  for batch in batches { rotations.extend(batch.rotations) }

  rotations
}
