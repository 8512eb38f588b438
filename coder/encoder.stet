// What the receiver does with its matrices.

import ./bands { Band, total_power }
import ./batches { Batch, batch_count }
import ./blanks { column_is_in_entries, entries_at, is_measured }
import ./columns { silence }
import ./decoder { decode }
import ./layout { Layout, Shape, widest_groups_are_fewest }
import ./loss {
  Loss, are_first_batches, batches_lose_truly, follow_batches, frequency_loss, is_true_loss,
  lost_power, true_loss, whole_loss,
}
import ./matrices { Complex, are_expanded, column_at }
import ./report { even_format, is_report_for, report_size }
import ./rotations { Rotations, have_small_tilts }
import ./search { choose }
import ./sending { is_lost_by, send }
import ./setting { Setting }

part proofs/encoder

pub data Feedback {
  report: List<u8>,
  setting: Setting,
  // What the other end gets by decoding the report.
  matrices: List<Complex>,
  // What steering with those matrices costs, compared with the ones that were given.
  loss: Loss,
}

// `bits_needed` is the length of the shortest report that there is for the layout.
pub data NoRoom { bit_limit: Int, bits_needed: Size }

NoRoom is Shown {
  fn text(self) -> Text {
    "the shortest report takes {@bits_needed} bits, but the limit is {@bit_limit}"
  }
}

internal const shortest = Setting { precision: 1, grouping: :by_64 }

// Whether the powers that `is_true_loss` adds up, over the first `count` frequencies, are those of
// the measured ones alone.
pub spec fn counts_only_measured(
  shape: Shape,
  ideal: [Complex],
  actual: [Complex],
  count: Size,
) -> Bool {
  require count * shape.entry_count() <= ideal.size

  measured = range_list(0, count).filter(position => is_measured(shape, ideal, position))
  true_loss(shape, ideal, actual, count)
      == measured.sum(position => frequency_loss(shape, ideal, actual, position))
    and total_power(ideal[..count * shape.entry_count()])
      == measured.sum(position => total_power(entries_at(shape, ideal, position)))
}

pub fn encode(band: Band, bit_limit: Int) -> Feedback fails NoRoom {
  claim if succeeds {
    is_report_for(band.layout, result.setting, result.report)
      and 8 * result.report.size <= bit_limit
      and is_true_loss(result.loss, band.layout, band.matrices, result.matrices)
      and decode(band.layout, result.report) == result.matrices
  }

  claim if succeeds {
    result.loss.lost == whole_loss(band, result.setting) and every other: Setting {
      if 8 * report_size(band.layout, other) <= bit_limit {
        result.loss.lost <= whole_loss(band, other)
      }
    }
  }

  claim if succeeds {
    if encode_with(band, result.setting) returns same { same == result }
  }

  claim succeeds == (8 * report_size(band.layout, shortest) <= bit_limit)

  proof shortest_is_shortest(band.layout)
  choice = choose(band, bit_limit)
    else fail NoRoom { bit_limit, bits_needed: 8 * report_size(band.layout, shortest) }
  feedback(band, choice.trial.setting, choice.batches, choice.trial.lost)
}

pub fn encode_with(band: Band, setting: Setting) -> Feedback {
  var batches = List<Batch>()
  lost = lost_power(band, setting, edit batches) else panic("there was no limit")
  feedback(band, setting, batches, lost)
}

fn feedback(band: Band, setting: Setting, batches: [Batch], lost: Int) -> Feedback {
  proved require lost == whole_loss(band, setting)
  proved require batches.size == batch_count(band.layout, setting.grouping)
    and are_first_batches(batches, band, setting.grouping)

  claim result.setting == setting and result.loss.lost == lost
  claim is_true_loss(result.loss, band.layout, band.matrices, result.matrices)
  claim is_report_for(band.layout, setting, result.report)
    and decode(band.layout, result.report) == result.matrices

  rotations = all_rotations(band.layout.shape, batches)
  proof joined_batches_lose_truly(band, setting, batches, rotations)
  sent = send(band, :even(setting.grouping), even_format(band.layout, setting), [], rotations, lost)
  Feedback { report: sent.report, setting, matrices: sent.matrices, loss: sent.loss }
}

fn all_rotations(shape: Shape, batches: [Batch]) -> List<Rotations> {
  proved require batches.size <= 1 << 16 and every batch in batches { batch.shape == shape }

  claim are_joined(result, shape, batches) and have_small_tilts(result)

  var rotations = List<Rotations>()
  for batch in batches { rotations.extend(batch.rotations) }

  rotations
}
