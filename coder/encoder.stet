// What the receiver does with its matrices.

import ./bands { Band, total_power }
import ./batches { Batch, batch_count }
import ./blanks { column_is_in_entries, entries_at, is_measured }
import ./columns { are_short_matrices, silence }
import ./decoder { decode, follow_groups }
import ./fixed_point { lanes }
import ./layout { Layout, Shape, widest_groups_are_fewest }
import ./loss {
  Loss, are_first_batches, batches_lose_truly, follow_batches, frequency_loss, lost_power,
  true_loss, true_loss_is_small, whole_loss,
}
import ./matrices { Complex, are_expanded, column_at, group_rotations }
import ./model
import ./report { even_format, is_report_for, pack, packed_rotations_are_reported, report_size }
import ./rotations { Rotations, have_small_tilts, rotations_in }
import ./search { choose }
import ./setting { Precision, Setting }
import ./vectors { dot }

part proofs/encoder

pub data Feedback {
  report: List<u8>,
  setting: Setting,
  // What the other end gets by decoding the report.
  matrices: List<Complex>,
  // What steering with those matrices costs, compared with the ones that were given.
  loss: Loss,
}

// `bits_needed` is the length of the shortest report that there is for the layout.
pub data NoRoom { bit_limit: Int, bits_needed: Size }

NoRoom is Shown {
  fn text(self) -> Text {
    "the shortest report takes {@bits_needed} bits, but the limit is {@bit_limit}"
  }
}

const shortest = Setting { precision: 1, grouping: :by_64 }

// Whether the loss is that of steering with the feedback's matrices in place of the given ones.
pub spec fn has_true_loss(layout: Layout, matrices: [Complex], answer: Feedback) -> Bool {
  answer.loss.lost == true_loss(layout.shape, matrices, answer.matrices, layout.frequencies.size)
    and answer.loss.possible == 16 * total_power(matrices)
}

// Whether the powers that `has_true_loss` adds up, over the first `count` frequencies, are those of
// the measured ones alone.
pub spec fn counts_only_measured(
  shape: Shape,
  ideal: [Complex],
  actual: [Complex],
  count: Size,
) -> Bool {
  require count * shape.entry_count() <= ideal.size

  measured = range_list(0, count).filter(position => is_measured(shape, ideal, position))
  true_loss(shape, ideal, actual, count)
      == measured.sum(position => frequency_loss(shape, ideal, actual, position))
    and total_power(ideal[..count * shape.entry_count()])
      == measured.sum(position => total_power(entries_at(shape, ideal, position)))
}

pub fn encode(band: Band, bit_limit: Int) -> Feedback fails NoRoom {
  claim if succeeds {
    is_report_for(band.layout, result.setting, result.report)
      and 8 * result.report.size <= bit_limit
      and has_true_loss(band.layout, band.matrices, result)
      and decode(band.layout, result.report) == result.matrices
  }

  claim if succeeds {
    result.loss.lost == whole_loss(band, result.setting) and every other: Setting {
      if 8 * report_size(band.layout, other) <= bit_limit {
        result.loss.lost <= whole_loss(band, other)
      }
    }
  }

  claim succeeds == (8 * report_size(band.layout, shortest) <= bit_limit)

  proof shortest_is_shortest(band.layout)
  choice = choose(band, bit_limit)
    else fail NoRoom { bit_limit, bits_needed: 8 * report_size(band.layout, shortest) }
  feedback(band, choice.trial.setting, choice.batches, choice.trial.lost)
}

pub fn encode_with(band: Band, setting: Setting) -> Feedback {
  var batches = List<Batch>()
  lost = lost_power(band, setting, edit batches) else panic("there was no limit")
  feedback(band, setting, batches, lost)
}

fn feedback(band: Band, setting: Setting, batches: [Batch], lost: Int) -> Feedback {
  proved require lost == whole_loss(band, setting)
  proved require batches.size == batch_count(band.layout, setting.grouping)
    and are_first_batches(batches, band, setting.grouping)

  claim result.loss.lost
    == true_loss(band.layout.shape, band.matrices, result.matrices, band.layout.frequencies.size)
  claim result.setting == setting
    and result.loss.lost == lost
    and result.loss.possible == band.power
  claim is_report_for(band.layout, setting, result.report)
    and decode(band.layout, result.report) == result.matrices

  rotations = all_rotations(band.layout.shape, batches)
  report = pack(:even(setting.grouping), even_format(band.layout, setting), [], rotations)
  matrices = decode(band.layout, report) catch _ { panic("a packed report is well formed") }

  spec groups = band.layout.groups(setting.grouping)
  prove follow_groups(matrices, groups, report, even_format(band.layout, setting))
  proof packed_rotations_are_reported(
    report,
    rotations,
    even_format(band.layout, setting),
    groups.size,
  )
  prove follow_batches(matrices, band.layout.shape, groups, batches, setting.precision) by {
    joined_rotations_are_batches(rotations, band.layout.shape, batches, setting.precision)
    prove groups.size <= batches.size * lanes
    prove are_expanded(
      matrices, band.layout.shape, groups, rotations, setting.precision, groups.size,
    )
  }

  proof batches_lose_truly(band, matrices, setting, batches, batches.size)
  proof decoded_matrices_are_short(band.layout, matrices)
  proof true_loss_is_small(band.layout, band.matrices, matrices)
  Feedback { report, setting, matrices, loss: Loss { lost, possible: band.power } }
}

fn all_rotations(shape: Shape, batches: [Batch]) -> List<Rotations> {
  proved require batches.size <= 1 << 16 and every batch in batches { batch.shape == shape }

  claim are_joined(result, shape, batches) and have_small_tilts(result)

  var rotations = List<Rotations>()
  for batch in batches { rotations.extend(batch.rotations) }

  rotations
}
