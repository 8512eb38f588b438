// Real matrices hardly ever lose exactly the same at two precisions, so these losses are made up.

import ./matrices { one }

// At `precision`, the groups that have these numbers lose nothing.
data Lossless { precision: Precision, nodes: List<Size> }

// The band has 8 frequencies. Its halves are the groups 1 and 2, and those of the lower 3 and 4.
fn winner_of(a: Lossless, b: Lossless) -> Precision? {
  layout = Layout.new(2, 1, [0, 1, 2, 3, 4, 5, 6, 7])
  tree = Tree.new(layout)
  var losses = List.filled(max_precision, List.filled(tree.groups.size, Size(1)))
  for lossless in [a, b] {
    for node in lossless.nodes { losses[lossless.precision - 1][node] = 0 }
  }

  matrices = List.filled_by(16, i => Complex { re: if i % 2 == 0 { one } else { 0 } })
  best_uneven(Band.new(layout, matrices), tree, losses, 1000)?.precision
}

fn two_groups(precision: Precision) -> Lossless { Lossless { precision, nodes: [1, 2] } }
fn three_groups(precision: Precision) -> Lossless { Lossless { precision, nodes: [3, 4, 2] } }

test "of two uneven reports that lose the same, the shorter wins, though it has more groups" {
  expect winner_of(three_groups(1), two_groups(6)) == 1  // 4 bytes, and 5.
}

test "of two uneven reports as long and as good, fewer groups win, at a higher precision" {
  expect winner_of(three_groups(1), two_groups(3)) == 3  // 4 bytes each.
}

test "of two uneven reports that tie in loss, length and groups, the lower precision wins" {
  expect winner_of(two_groups(1), two_groups(2)) == 1  // 3 bytes each.
}
