// What the receiver does with its matrices, if it may send an uneven report.

import ./candidates { all_losses, code_groups }
import ./decoder { decode }
import ./encoder { BadMatrices, Feedback, NoRoom, encode, possible_power }
import ./layout { Layout }
import ./loss { Loss }
import ./map_search { BestMap, best_map }
import ./maps { BadSizes, map_for }
import ./matrices { Complex }
import ./report { most_cuts, pack_uneven, uneven_bits }
import ./setting { Grouping, Precision, max_precision }
import ./tree { Tree }

pub type Kind = even(Grouping) | uneven

pub data AdaptiveFeedback {
  report: List<u8>,
  kind: Kind,
  precision: Precision,
  // The number of active frequencies in each group, lowest first.
  group_sizes: List<Int>,
  // What the other end gets by decoding the report.
  matrices: List<Complex>,
  // What steering with those matrices costs, compared with the ones that were given.
  loss: Loss,
}

pub fn encode_adaptive(layout: Layout, matrices: [Complex], bit_limit: Int) -> AdaptiveFeedback
    fails BadMatrices | NoRoom {
  // The shortest report is an even one, so if no even one fits, nothing does.
  even = encode(layout, matrices, bit_limit)
  tree = Tree.new(layout)
  if best_uneven(layout, matrices, tree, bit_limit) is some(trial)
      and (trial.best.lost, trial.report_size) < (even.loss.lost, even.report.size) {
    return uneven_feedback(
      layout, matrices, tree, trial.precision, trial.best.map, even.loss.possible,
    )
  }

  even_feedback(layout, even)
}

data Trial { precision: Precision, best: BestMap, report_size: Int }

fn Trial.rank(self) -> (Int, Int, Size, Precision) {
  (@best.lost, @report_size, @best.cuts, @precision)
}

// Returns none if no uneven report fits.
fn best_uneven(layout: Layout, matrices: [Complex], tree: Tree, bit_limit: Int) -> Trial? {
  losses = all_losses(layout, matrices, tree)
  var winner: Trial? = none
  for precision in 1..max_precision + 1 {
    allowed = most_cuts(layout, precision, bit_limit) else continue
    best = best_map(tree, losses[precision - 1], allowed)
    trial = Trial {
      precision,
      best,
      report_size: uneven_bits(layout, precision, best.cuts).ceil_div(8),
    }

    if winner is some(rival) and rival.rank() <= trial.rank() { continue }
    winner = trial
  }

  winner
}

fn even_feedback(layout: Layout, take even: Feedback) -> AdaptiveFeedback {
  grouping = even.setting.grouping
  AdaptiveFeedback {
    report: even.report,
    kind: :even(grouping),
    precision: even.setting.precision,
    group_sizes: layout.groups(grouping).map(group => Int(group.size())),
    matrices: even.matrices,
    loss: even.loss,
  }
}

pub fn encode_groups(
  layout: Layout,
  matrices: [Complex],
  precision: Precision,
  group_sizes: [Int],
) -> AdaptiveFeedback fails BadMatrices | BadSizes {
  possible = possible_power(layout, matrices)
  map = map_for(layout, group_sizes)
  uneven_feedback(layout, matrices, Tree.new(layout), precision, map, possible)
}

fn uneven_feedback(
  layout: Layout,
  ideal: [Complex],
  tree: Tree,
  precision: Precision,
  map: [Bool],
  possible: Size,
) -> AdaptiveFeedback {
  require possible > 0

  kept = tree.kept_by(map)
  (rotations, lost) = code_groups(layout, ideal, tree, kept, precision)
  report = pack_uneven(layout.shape, precision, map, kept.size, rotations)
  matrices = decode(layout, report) catch _ { panic("a packed report is well formed") }
  group_sizes = kept.map(node => Int(tree.groups[node].size()))
  AdaptiveFeedback {
    report,
    kind: :uneven,
    precision,
    group_sizes,
    matrices,
    loss: Loss { lost, possible },
  }
}
