// Chooses the setting that loses the least, of those that fit.

import ./layout { Layout }
import ./loss { lost_power }
import ./matrices { Complex }
import ./report { report_size }
import ./setting { Grouping, Setting, max_precision }
import ./sharing { Batch, share }

internal data Trial { setting: Setting, lost: Size, report_size: Size }

// A trial, and the batches that it was made on.
internal data Choice { trial: Trial, batches: List<Batch> }

// A tie goes to the shorter report.
fn Trial.beats(self, other: Trial?) -> Bool {
  rival = other else return true
  @lost < rival.lost or (@lost == rival.lost and @report_size < rival.report_size)
}

// Returns none if no setting fits. A finer setting nearly always loses less, but its steps can
// happen to miss where a coarser one's don't, so each one that fits is tried.
internal fn choose(layout: Layout, matrices: [Complex], bit_limit: Int) -> Choice? {
  var best: Trial? = none, best_batches = List<Batch>()
  for grouping in Grouping.all {
    if 8 * report_size(layout, Setting { precision: 1, grouping }) > bit_limit { continue }

    batches = share(layout, matrices, grouping)
    for precision in reverse 1..max_precision + 1 {
      setting = Setting { precision, grouping }
      size = report_size(layout, setting)
      if 8 * size > bit_limit { continue }

      // Most trials fall behind the best one within a few frequencies, and stop there.
      lost = lost_power(layout.shape, batches, precision, best?.lost) else continue
      trial = Trial { setting, lost, report_size: size }
      if trial.beats(best) { best = trial }
    }

    if best?.setting.grouping == grouping { best_batches = batches }
  }

  Choice { trial: try best, batches: best_batches }
}
