// Chooses the setting that loses the least, of those that fit.

import ./bands { Band }
import ./batches { Batch, batch_count }
import ./layout { Layout }
import ./loss { are_first_batches, lost_power, whole_loss }
import ./report { report_size }
import ./setting { Grouping, Precision, Setting, max_precision }

// What the even report of one setting comes to.
internal data SettingTrial { setting: Setting, lost: Int, report_size: Size }

// A trial, and the batches that it was made on.
internal data Choice { trial: SettingTrial, batches: List<Batch> }

// A tie goes to the shorter report. The rest only makes the order of the trials irrelevant.
fn SettingTrial.rank(self) -> (Int, Size, Size, Precision) {
  (@lost, @report_size, @setting.grouping.width, @setting.precision)
}

// The sooner a good setting is tried, the sooner the others can stop. The winner is most often the
// narrowest grouping that can afford this precision.
const ample_precision = 5

fn promising_first(layout: Layout, bit_limit: Int) -> List<Grouping> {
  claim every grouping: Grouping { result.has(grouping) }

  Grouping.all.sorted_by(grouping => {
    not fits(layout, Setting { precision: ample_precision, grouping }, bit_limit)
  })
}

// Returns none if no setting fits.
internal fn choose(band: Band, bit_limit: Int) -> Choice? {
  claim if result is some(choice) {
    is_true_of_setting(choice.trial, band, bit_limit) and every other: Setting {
      if fits(band.layout, other, bit_limit) { choice.trial.lost <= whole_loss(band, other) }
    }
  }

  claim if result is some(choice) {
    has_all_batches(choice.batches, band, choice.trial.setting.grouping)
  }

  claim if result is none {
    every other: Setting { not fits(band.layout, other, bit_limit) }
  }

  var best: SettingTrial? = none, best_batches = List<Batch>()
  order = promising_first(band.layout, bit_limit)
  for done, grouping in order {
    invariant every other: Setting {
      if order[..done].has(other.grouping) and fits(band.layout, other, bit_limit) {
        is_at_most(best, whole_loss(band, other))
      }
    }

    before = best
    batches = try_grouping(band, bit_limit, grouping, edit best)
    if best != before { best_batches = batches }
  }

  Choice { trial: try best, batches: best_batches }
}

// Updates `best`, and returns the batches that were made. A finer setting nearly always loses less,
// but its steps can happen to miss where a coarser one's don't, so each one that fits is tried.
fn try_grouping(
  band: Band,
  bit_limit: Int,
  grouping: Grouping,
  edit best: SettingTrial?,
) -> List<Batch> {
  claim if old best is some(before) { is_at_most(best, before.lost) }
  claim best == old best
    or (best is some(trial)
      and is_true_of_setting(trial, band, bit_limit)
      and trial.setting.grouping == grouping
      and has_all_batches(result, band, grouping))
  claim every other: Setting {
    if other.grouping == grouping and fits(band.layout, other, bit_limit) {
      is_at_most(best, whole_loss(band, other))
    }
  }

  var batches = List<Batch>()
  for precision in reverse 1..max_precision + 1 {
    invariant batches.size <= batch_count(band.layout, grouping)
    invariant every other: Setting {
      if other.grouping == grouping
          and other.precision >= precision
          and fits(band.layout, other, bit_limit) {
        is_at_most(best, whole_loss(band, other))
      }
    }

    setting = Setting { precision, grouping }
    if not fits(band.layout, setting, bit_limit) { continue }

    // Most trials fall behind the best one within a few frequencies, and stop there.
    lost = lost_power(band, setting, edit batches, best?.lost) else continue
    trial = SettingTrial { setting, lost, report_size: report_size(band.layout, setting) }
    if best is some(rival) and rival.rank() <= trial.rank() { continue }
    best = trial
  }

  batches
}

fn fits(layout: Layout, setting: Setting, bit_limit: Int) -> Bool {
  8 * report_size(layout, setting) <= bit_limit
}

// The rest of this file is only for the proofs.

// Whether a trial's setting fits, and loses what the trial says.
spec fn is_true_of_setting(trial: SettingTrial, band: Band, bit_limit: Int) -> Bool {
  fits(band.layout, trial.setting, bit_limit) and trial.lost == whole_loss(band, trial.setting)
}

spec fn is_at_most(best: SettingTrial?, lost: Int) -> Bool {
  best is some(trial) and trial.lost <= lost
}

spec fn has_all_batches(batches: [Batch], band: Band, grouping: Grouping) -> Bool {
  batches.size == batch_count(band.layout, grouping) and are_first_batches(batches, band, grouping)
}
