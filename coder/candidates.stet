// Finds the angles and the losses of the groups in a Tree.
//
// A group is always coded in the same batch, that of its neighbors in the tree. So whichever map
// keeps it, it has the very same angles and loss.

import ./fixed_point { Lane, lanes }
import ./layout { Layout }
import ./loss { group_losses }
import ./matrices { Complex, rotations_size }
import ./rotations { Rotations }
import ./setting { Precision, max_precision }
import ./sharing { Batch, are_in_range, make_batch }
import ./tree { Tree }

// A list for each precision, from 1 up, with what each of the tree's groups would lose.
internal fn all_losses(layout: Layout, matrices: [Complex], tree: Tree) -> List<List<Size>> {
  var losses = List.filled(max_precision, List<Size>())
  for index in 0..tree.groups.size.ceil_div(lanes) {
    batch = tree_batch(layout, matrices, tree, index)
    for i in 0..max_precision { losses[i].extend(group_losses(batch, i + 1)) }
  }

  losses
}

// What's needed of a batch, which is much smaller without its members.
data Coded { rotations: List<Rotations>, losses: [Size; lanes] }

// Returns the rotations of the `kept` groups, in the order that `pack` takes them, and their loss.
internal fn code_groups(
  layout: Layout,
  matrices: [Complex],
  tree: Tree,
  kept: [Size],
  precision: Precision,
) -> (List<Rotations>, Int) {
  per_group = layout.shape.rotation_count()
  var batches: List<Coded?> = List.filled(tree.groups.size.ceil_div(lanes), none)
  var rotations = List.filled(rotations_size(layout.shape, kept.size), Rotations {}), lost = 0
  for at, node in kept {
    index = node / lanes
    if batches[index] is none {
      batch = tree_batch(layout, matrices, tree, index)
      batches[index] = Coded { rotations: batch.rotations, losses: group_losses(batch, precision) }
    }

    coded = batches[index] else panic("the batch has been made")
    copy_lane(coded.rotations, node % lanes, edit rotations, at / lanes * per_group, at % lanes)
    lost += coded.losses[node % lanes]
  }

  (rotations, lost)
}

fn tree_batch(layout: Layout, matrices: [Complex], tree: Tree, index: Size) -> Batch {
  require index < tree.groups.size.ceil_div(lanes)

  make_batch(layout, matrices, tree.groups[index * lanes..].first_items(lanes))
}

fn copy_lane(
  source: [Rotations],
  source_lane: Lane,
  edit rotations: [Rotations],
  first: Size,
  lane: Lane,
) {
  require first + source.size <= rotations.size

  for n, rotation in source {
    rotations[first + n].phase[lane] = rotation.phase[source_lane]
    rotations[first + n].tilt[lane] = rotation.tilt[source_lane]
  }
}
