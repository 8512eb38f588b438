// What the receiver does with its matrices, if it may send an uneven report.

import ./blanks { Filling, fill_blanks }
import ./candidates {
  all_losses, are_all_losses, are_losses, code_groups, groups_lose_truly, node_loss,
}
import ./columns { are_in_range }
import ./decoder { decode, follow_groups }
import ./encoder {
  BadMatrices, Feedback, NoRoom, are_valid, decoded_matrices_are_in_range, encode, prepare,
  total_power, valid_matrices_are_in_range,
}
import ./layout { Layout }
import ./loss { Loss, true_loss, true_loss_is_small, whole_loss }
import ./map_search { BestMap, best_map, nodes_loss }
import ./maps {
  BadSizes, gives_sizes, groups_of, is_map, map_for, maps_are_short, maps_cover_the_band, sizes_of,
}
import ./matrices { Complex }
import ./report {
  Format, bits_after_header, is_report_for, is_uneven_report, most_cuts, pack_uneven,
  packed_rotations_are_reported, report_size, uneven_bits,
}
import ./setting { Grouping, Precision, Setting, max_precision }
import ./tree { Tree, maps_agree }

part proofs/adaptive

pub type Kind = even(Grouping) | uneven

pub data AdaptiveFeedback {
  report: List<u8>,
  kind: Kind,
  precision: Precision,
  // The number of active frequencies in each group, lowest first.
  group_sizes: List<Int>,
  // What the other end gets by decoding the report.
  matrices: List<Complex>,
  // What steering with those matrices costs, compared with the ones that were given.
  loss: Loss,
}

pub fn encode_adaptive(layout: Layout, matrices: [Complex], bit_limit: Int) -> AdaptiveFeedback
    fails BadMatrices | NoRoom {
  claim if succeeds {
    are_valid(layout, matrices)
      and 8 * result.report.size <= bit_limit
      and describes_report(layout, result)
      and has_true_loss(layout, matrices, result)
      and decode(layout, result.report) == result.matrices
  }

  claim if succeeds { is_best(result.loss.lost, layout, matrices, bit_limit) }

  // The shortest report is an even one, so if no even one fits, nothing does.
  even = encode(layout, matrices, bit_limit)
  proof valid_matrices_are_in_range(layout, matrices)
  tree = Tree.new(layout)
  filling = fill_blanks(layout, matrices)
  losses = all_losses(layout, matrices, filling, tree)

  // An even report wins if it loses the same and is no longer.
  if best_uneven(layout, proof_only(matrices), tree, losses, bit_limit) is some(trial)
      and (trial.best.lost, trial.report_size) < (even.loss.lost, even.report.size) {
    return uneven_feedback(
      layout, matrices, filling, tree, trial.precision, trial.best.map, even.loss.possible,
    )
  }

  even_feedback(layout, even)
}

data Trial { precision: Precision, best: BestMap, report_size: Int }

// A tie goes to the shorter report, then to fewer groups, and then to the lower precision.
fn Trial.rank(self) -> (Int, Int, Size, Precision) {
  (@best.lost, @report_size, @best.cuts, @precision)
}

// `losses` has a list for each precision. Returns none if no uneven report fits.
fn best_uneven(
  layout: Layout,
  matrices: ProofOnly<[Complex]>,
  tree: Tree,
  losses: [List<Size>],
  bit_limit: Int,
) -> Trial? {
  proved require made_tree(layout) == tree and are_all_losses(losses, layout, matrices, tree)

  claim if result is some(trial) { is_sound(trial, layout, matrices, bit_limit) }
  claim every precision: Precision { is_unbeaten(result, layout, matrices, precision, bit_limit) }

  var winner: Trial? = none
  for precision in 1..max_precision + 1 {
    trial = try_precision(layout, matrices, tree, precision, losses[precision - 1], bit_limit)
      else continue
    if winner is some(rival) and rival.rank() <= trial.rank() { continue }
    winner = trial
  }

  winner
}

fn try_precision(
  layout: Layout,
  matrices: ProofOnly<[Complex]>,
  tree: Tree,
  precision: Precision,
  losses: [Size],
  bit_limit: Int,
) -> Trial? {
  require losses.size >= tree.groups.size
  proved require made_tree(layout) == tree and are_losses(losses, layout, matrices, tree, precision)

  claim if result is some(trial) { is_sound(trial, layout, matrices, bit_limit) }
  claim is_unbeaten(result, layout, matrices, precision, bit_limit)

  prove every map: List<Bool> {
    tree.is_map(map) == is_map(layout, map)
      and if is_map(layout, map) {
        nodes_loss(losses, tree.nodes_of(map)) == map_loss(layout, matrices, precision, map)
          and tree.nodes_of(map).size <= layout.frequencies.size
          and map_fits(layout, precision, map, bit_limit)
            == (most_cuts(layout, precision, bit_limit) is some(most)
              and tree.nodes_of(map).size <= tree.root_count + most)
      }
  } by {
    maps_agree(tree, layout, map)
    losses_add_up(layout, matrices, tree, precision, losses, map)
    if is_map(layout, map) {
      maps_are_short(layout, map)
      cuts_decide_fit(layout, precision, map, bit_limit)
    }
  }

  best = best_map(tree, losses, try most_cuts(layout, precision, bit_limit))
  Trial { precision, best, report_size: uneven_bits(layout, precision, best.cuts).ceil_div(8) }
}

fn even_feedback(layout: Layout, take even: Feedback) -> AdaptiveFeedback {
  grouping = even.setting.grouping
  AdaptiveFeedback {
    report: even.report,
    kind: :even(grouping),
    precision: even.setting.precision,
    group_sizes: layout.groups(grouping).map(group => Int(group.size())),
    matrices: even.matrices,
    loss: even.loss,
  }
}

pub fn encode_groups(
  layout: Layout,
  matrices: [Complex],
  precision: Precision,
  group_sizes: [Int],
) -> AdaptiveFeedback fails BadMatrices | BadSizes {
  claim if succeeds {
    any map: List<Bool> {
      gives_sizes(layout, map, group_sizes)
        and result.report.size == map_report_size(layout, precision, map)
        and result.loss.lost == map_loss(layout, matrices, precision, map)
    }
  }

  (filling, possible) = prepare(layout, matrices)
  proof valid_matrices_are_in_range(layout, matrices)
  map = map_for(layout, group_sizes)
  proof no_map_is_shorter(layout, precision, map)
  uneven_feedback(layout, matrices, filling, Tree.new(layout), precision, map, possible)
}

fn uneven_feedback(
  layout: Layout,
  ideal: [Complex],
  filling: Filling,
  tree: Tree,
  precision: Precision,
  map: [Bool],
  possible: Size,
) -> AdaptiveFeedback {
  require possible > 0
  proved require are_in_range(layout, ideal) and made_tree(layout) == tree and is_map(layout, map)
  proved require filling.is_for(layout, ideal)

  claim result.kind == :uneven
    and result.precision == precision
    and result.loss.possible == possible
  claim gives_sizes(layout, map, result.group_sizes) and describes_report(layout, result)
  claim result.report.size == map_report_size(layout, precision, map)
  claim result.loss.lost == map_loss(layout, ideal, precision, map)
  claim result.loss.lost == true_loss(layout.shape, ideal, result.matrices, layout.frequencies.size)
  claim decode(layout, result.report) == result.matrices

  spec groups = groups_of(layout, map)
  proof maps_agree(tree, layout, map)
  proof maps_are_short(layout, map)
  proof maps_cover_the_band(layout, map)
  kept = tree.kept_by(map)
  (rotations, lost) = code_groups(layout, ideal, filling, tree, kept, precision)
  format = Format { shape: layout.shape, precision, group_count: kept.size, map_bits: map.size }
  report = pack_uneven(format, map, rotations)
  prove is_uneven_report(layout, format, report)
  matrices = decode(layout, report) catch _ { panic("a packed report is well formed") }

  prove follow_groups(matrices, groups, report, format)
  proof packed_rotations_are_reported(report, rotations, format, kept.size)
  proof groups_lose_truly(
    layout, ideal, matrices, tree, kept, groups, rotations, precision, kept.size,
  )
  proof decoded_matrices_are_in_range(layout, matrices)
  proof true_loss_is_small(layout, ideal, matrices)
  group_sizes = List.filled_by(kept.size, at => Int(tree.groups[kept[at]].size()))
  AdaptiveFeedback {
    report,
    kind: :uneven,
    precision,
    group_sizes,
    matrices,
    loss: Loss { lost, possible },
  }
}

// The rest of this file is only for claims.

// Whether the feedback's kind, precision and groups are those that its report's own bits give.
pub spec fn describes_report(layout: Layout, answer: AdaptiveFeedback) -> Bool {
  match answer.kind {
    :even(grouping) => is_report_for(
      layout,
      Setting { precision: answer.precision, grouping },
      answer.report,
    ) and answer.group_sizes == sizes_of(layout.groups(grouping))
    :uneven => any format: Format {
      is_uneven_report(layout, format, answer.report)
        and format.precision == answer.precision
        and gives_sizes(
          layout,
          bits_after_header(answer.report, format.map_bits),
          answer.group_sizes,
        )
    }
  }
}

// Whether the loss is that of steering with the feedback's matrices in place of the given ones.
pub spec fn has_true_loss(layout: Layout, matrices: [Complex], answer: AdaptiveFeedback) -> Bool {
  answer.loss.lost == true_loss(layout.shape, matrices, answer.matrices, layout.frequencies.size)
    and answer.loss.possible == 16 * total_power(matrices)
}

// Whether some report that fits loses just this, and none loses less.
pub spec fn is_best(lost: Int, layout: Layout, matrices: [Complex], bit_limit: Int) -> Bool {
  ((any setting: Setting {
    8 * report_size(layout, setting) <= bit_limit and lost == whole_loss(layout, matrices, setting)
  })
      or any trial: Trial {
        is_sound(trial, layout, matrices, bit_limit) and lost == trial.best.lost
      })
    and (every setting: Setting {
      if 8 * report_size(layout, setting) <= bit_limit {
        lost <= whole_loss(layout, matrices, setting)
      }
    })
    and every precision: Precision {
      every map: List<Bool> {
        if map_fits(layout, precision, map, bit_limit) {
          lost <= map_loss(layout, matrices, precision, map)
        }
      }
    }
}
