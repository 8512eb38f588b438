// What the receiver does with its matrices, if it may send an uneven report.

import ./candidates { code_groups }
import ./decoder { decode }
import ./encoder { BadMatrices, possible_power }
import ./layout { Layout }
import ./loss { Loss }
import ./maps { BadSizes, map_for }
import ./matrices { Complex }
import ./report { pack_uneven }
import ./setting { Grouping, Precision }
import ./tree { Tree }

pub type Kind = even(Grouping) | uneven

pub data AdaptiveFeedback {
  report: List<u8>,
  kind: Kind,
  precision: Precision,
  // The number of active frequencies in each group, lowest first.
  group_sizes: List<Int>,
  // What the other end gets by decoding the report.
  matrices: List<Complex>,
  // What steering with those matrices costs, compared with the ones that were given.
  loss: Loss,
}

pub fn encode_groups(
  layout: Layout,
  matrices: [Complex],
  precision: Precision,
  group_sizes: [Int],
) -> AdaptiveFeedback fails BadMatrices | BadSizes {
  possible = possible_power(layout, matrices)
  map = map_for(layout, group_sizes)
  uneven_feedback(layout, matrices, Tree.new(layout), precision, map, possible)
}

fn uneven_feedback(
  layout: Layout,
  ideal: [Complex],
  tree: Tree,
  precision: Precision,
  map: [Bool],
  possible: Size,
) -> AdaptiveFeedback {
  require possible > 0

  kept = tree.kept_by(map)
  (rotations, lost) = code_groups(layout, ideal, tree, kept, precision)
  report = pack_uneven(layout.shape, precision, map, kept.size, rotations)
  matrices = decode(layout, report) catch _ { panic("a packed report is well formed") }
  group_sizes = kept.map(node => Int(tree.groups[node].size()))
  AdaptiveFeedback {
    report,
    kind: :uneven,
    precision,
    group_sizes,
    matrices,
    loss: Loss { lost, possible },
  }
}
