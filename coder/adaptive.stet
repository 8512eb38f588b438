// What the receiver does with its matrices, if it may send an uneven report.

import ./bands { Band }
import ./candidates {
  all_losses, are_all_losses, are_losses, code_groups, kept_groups_lose_truly, node_loss,
}
import ./decoder { decode }
import ./encoder { Feedback, NoRoom, encode, shortest }
import ./layout { Layout }
import ./loss { Loss, is_true_loss, whole_loss }
import ./map_search { BestMap, best_map, nodes_loss }
import ./maps {
  BadSizes, gives_sizes, groups_of, is_map, map_for, maps_are_short, maps_cover_the_band, sizes_of,
}
import ./matrices { Complex }
import ./report {
  Format, bits_after_header, is_report_for, is_uneven_report, most_cuts, report_size, uneven_bits,
}
import ./sending { send }
import ./setting { Kind, Precision, Setting, max_precision }
import ./tree { Tree, maps_agree }

part proofs/adaptive

pub data AdaptiveFeedback {
  report: List<u8>,
  kind: Kind,
  precision: Precision,
  // The number of active frequencies in each group, lowest first.
  group_sizes: List<Int>,
  // What the other end gets by decoding the report.
  matrices: List<Complex>,
  // What steering with those matrices costs, compared with the ones that were given.
  loss: Loss,
}

pub fn encode_adaptive(band: Band, bit_limit: Int) -> AdaptiveFeedback fails NoRoom {
  claim if succeeds {
    8 * result.report.size <= bit_limit
      and describes_report(band.layout, result)
      and is_true_loss(result.loss, band.layout, band.matrices, result.matrices)
      and decode(band.layout, result.report) == result.matrices
  }

  claim if succeeds { is_best(result.loss.lost, band, bit_limit) }
  claim succeeds == (8 * report_size(band.layout, shortest) <= bit_limit)

  // The shortest report is an even one, so if no even one fits, nothing does.
  even = encode(band, bit_limit)
  tree = Tree.new(band.layout)
  losses = all_losses(band, tree)

  // An even report wins if it loses the same and is no longer.
  if best_uneven(band, tree, losses, bit_limit) is some(trial)
      and (trial.best.lost, trial.report_size) < (even.loss.lost, even.report.size) {
    return uneven_feedback(band, tree, trial.precision, trial.best.map)
  }

  even_feedback(band.layout, even)
}

// What the best uneven report of one precision comes to.
data MapTrial { precision: Precision, best: BestMap, report_size: Int }

// A tie goes to the shorter report, then to fewer groups, and then to the lower precision.
fn MapTrial.rank(self) -> (Int, Int, Size, Precision) {
  (@best.lost, @report_size, @best.cuts, @precision)
}

// `losses` has a list for each precision. Returns none if no uneven report fits.
fn best_uneven(band: Band, tree: Tree, losses: [List<Size>], bit_limit: Int) -> MapTrial? {
  proved require made_tree(band.layout) == tree and are_all_losses(losses, band, tree)

  claim if result is some(trial) { is_true_of_map(trial, band, bit_limit) }
  claim every precision: Precision { is_unbeaten(result, band, precision, bit_limit) }

  var winner: MapTrial? = none
  for precision in 1..max_precision + 1 {
    trial = try_precision(band, tree, precision, losses[precision - 1], bit_limit) else continue
    if winner is some(rival) and rival.rank() <= trial.rank() { continue }
    winner = trial
  }

  winner
}

fn try_precision(
  band: Band,
  tree: Tree,
  precision: Precision,
  losses: [Size],
  bit_limit: Int,
) -> MapTrial? {
  require losses.size >= tree.groups.size
  proved require made_tree(band.layout) == tree and are_losses(losses, band, tree, precision)

  claim if result is some(trial) { is_true_of_map(trial, band, bit_limit) }
  claim is_unbeaten(result, band, precision, bit_limit)

  prove every map: List<Bool> {
    tree.is_map(map) == is_map(band.layout, map)
      and if is_map(band.layout, map) {
        nodes_loss(losses, tree.nodes_of(map)) == map_loss(band, precision, map)
          and tree.nodes_of(map).size <= band.layout.frequencies.size
          and map_fits(band.layout, precision, map, bit_limit)
            == (most_cuts(band.layout, precision, bit_limit) is some(most)
              and tree.nodes_of(map).size <= tree.root_count + most)
      }
  } by {
    maps_agree(tree, band.layout, map)
    losses_add_up(band, tree, precision, losses, map)
    if is_map(band.layout, map) {
      maps_are_short(band.layout, map)
      cuts_decide_fit(band.layout, precision, map, bit_limit)
    }
  }

  best = best_map(tree, losses, try most_cuts(band.layout, precision, bit_limit))
  MapTrial {
    precision,
    best,
    report_size: uneven_bits(band.layout, precision, best.cuts).ceil_div(8),
  }
}

fn even_feedback(layout: Layout, take even: Feedback) -> AdaptiveFeedback {
  grouping = even.setting.grouping
  AdaptiveFeedback {
    report: even.report,
    kind: :even(grouping),
    precision: even.setting.precision,
    group_sizes: layout.groups(grouping).map(group => Int(group.size())),
    matrices: even.matrices,
    loss: even.loss,
  }
}

pub fn encode_groups(band: Band, precision: Precision, group_sizes: [Int]) -> AdaptiveFeedback
    fails BadSizes {
  claim if succeeds {
    any map: List<Bool> {
      gives_sizes(band.layout, map, group_sizes)
        and result.report.size == map_report_size(band.layout, precision, map)
        and result.loss.lost == map_loss(band, precision, map)
    }
  }

  map = map_for(band.layout, group_sizes)
  proof no_map_is_shorter(band.layout, precision, map)
  uneven_feedback(band, Tree.new(band.layout), precision, map)
}

fn uneven_feedback(band: Band, tree: Tree, precision: Precision, map: [Bool]) -> AdaptiveFeedback {
  proved require made_tree(band.layout) == tree and is_map(band.layout, map)

  claim result.kind == :uneven and result.precision == precision
  claim gives_sizes(band.layout, map, result.group_sizes) and describes_report(band.layout, result)
  claim result.report.size == map_report_size(band.layout, precision, map)
  claim result.loss.lost == map_loss(band, precision, map)
  claim is_true_loss(result.loss, band.layout, band.matrices, result.matrices)
  claim decode(band.layout, result.report) == result.matrices

  layout = band.layout
  proof maps_agree(tree, layout, map)
  proof maps_are_short(layout, map)
  proof maps_cover_the_band(layout, map)
  kept = tree.kept_by(map)
  (rotations, lost) = code_groups(band, tree, kept, precision)
  proof kept_groups_lose_truly(band, tree, kept, groups_of(layout, map), rotations, precision)
  format = Format { shape: layout.shape, precision, group_count: kept.size, map_bits: map.size }
  sent = send(band, :uneven, format, map, rotations, lost)
  AdaptiveFeedback {
    report: sent.report,
    kind: :uneven,
    precision,
    group_sizes: List.filled_by(kept.size, at => Int(tree.groups[kept[at]].size())),
    matrices: sent.matrices,
    loss: sent.loss,
  }
}

// The rest of this file is only for claims.

// Whether the feedback's kind, precision and groups are those that its report's own bits give.
pub spec fn describes_report(layout: Layout, answer: AdaptiveFeedback) -> Bool {
  match answer.kind {
    :even(grouping) => is_report_for(
      layout,
      Setting { precision: answer.precision, grouping },
      answer.report,
    ) and answer.group_sizes == sizes_of(layout.groups(grouping))
    :uneven => any format: Format {
      is_uneven_report(layout, format, answer.report)
        and format.precision == answer.precision
        and gives_sizes(
          layout,
          bits_after_header(answer.report, format.map_bits),
          answer.group_sizes,
        )
    }
  }
}

// Whether some report that fits loses just this, and none loses less.
pub spec fn is_best(lost: Int, band: Band, bit_limit: Int) -> Bool {
  ((any setting: Setting {
    8 * report_size(band.layout, setting) <= bit_limit and lost == whole_loss(band, setting)
  })
      or any trial: MapTrial {
        is_true_of_map(trial, band, bit_limit) and lost == trial.best.lost
      })
    and (every setting: Setting {
      if 8 * report_size(band.layout, setting) <= bit_limit { lost <= whole_loss(band, setting) }
    })
    and every precision: Precision {
      every map: List<Bool> {
        if map_fits(band.layout, precision, map, bit_limit) {
          lost <= map_loss(band, precision, map)
        }
      }
    }
}
