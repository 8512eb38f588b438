// Chooses the setting that loses the least, of those that fit.

import ./layout { Layout }
import ./loss { lost_power }
import ./matrices { Complex }
import ./report { report_size }
import ./setting { Grouping, Precision, Setting, max_precision }
import ./sharing { Batch }

internal data Trial { setting: Setting, lost: Size, report_size: Size }

// A trial, and the batches that it was made on.
internal data Choice { trial: Trial, batches: List<Batch> }

// A tie goes to the shorter report. The rest only makes the order of the trials irrelevant.
fn Trial.rank(self) -> (Size, Size, Size, Precision) {
  (@lost, @report_size, @setting.grouping.width, @setting.precision)
}

// The sooner a good setting is tried, the sooner the others can stop. The winner is most often the
// narrowest grouping that can afford this precision.
const ample_precision = 5

fn promising_first(layout: Layout, bit_limit: Int) -> List<Grouping> {
  Grouping.all.sorted_by(
    grouping => 8 * report_size(layout, Setting { precision: ample_precision, grouping })
      > bit_limit
  )
}

// Returns none if no setting fits. A finer setting nearly always loses less, but its steps can
// happen to miss where a coarser one's don't, so each one that fits is tried.
internal fn choose(layout: Layout, matrices: [Complex], bit_limit: Int) -> Choice? {
  var best: Trial? = none, best_batches = List<Batch>()
  for grouping in promising_first(layout, bit_limit) {
    var batches = List<Batch>()
    for precision in reverse 1..max_precision + 1 {
      setting = Setting { precision, grouping }
      size = report_size(layout, setting)
      if 8 * size > bit_limit { continue }

      // Most trials fall behind the best one within a few frequencies, and stop there.
      lost = lost_power(layout, matrices, setting, edit batches, best?.lost) else continue
      trial = Trial { setting, lost, report_size: size }
      if best is some(rival) and rival.rank() <= trial.rank() { continue }
      best = trial
    }

    if best?.setting.grouping == grouping { best_batches = batches }
  }

  Choice { trial: try best, batches: best_batches }
}
