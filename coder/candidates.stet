// Finds the angles and the losses of the groups in a Tree.
//
// A group is always coded in the same batch, that of its neighbors in the tree. So whichever map
// keeps it, it has the very same angles and loss.

import ./bands { Band }
import ./batches { Batch, make_batch }
import ./fixed_point { Lane, lanes }
import ./layout { Group, Shape, max_frequencies }
import ./loss { group_loss, group_losses, lane_loses_truly, most_group_loss, true_loss }
import ./matrices { Complex, are_expanded, group_rotations, rotations_size }
import ./rotations { Rotations, have_small_tilts, rotations_in }
import ./sending { is_lost_by }
import ./setting { Precision, max_precision }
import ./tree { Tree }

part proofs/candidates

// A list for each precision, from 1 up, with what each of the tree's groups would lose.
internal fn all_losses(band: Band, tree: Tree) -> List<List<Size>> {
  proved require tree.is_for(band.layout)

  claim are_all_losses(result, band, tree)

  var losses = List.filled(max_precision, List<Size>())
  for index in 0..tree.groups.size.ceil_div(lanes) {
    invariant losses.size == max_precision and every i in 0..max_precision {
      losses[i].size == index * lanes and are_losses(losses[i], band, tree, i + 1)
    }

    batch = tree_batch(band, tree, index)
    prove batch_of(band, tree, index) == batch
    for i in 0..max_precision {
      invariant losses.size == max_precision and every j in 0..max_precision {
        losses[j].size == (index + Int(j < i)) * lanes and are_losses(losses[j], band, tree, j + 1)
      }

      losses[i].extend(group_losses(batch, i + 1))
    }
  }

  losses
}

// What's needed of a batch, which is much smaller without its members.
data Coded { rotations: List<Rotations>, losses: [Size; lanes] }

// Returns the rotations of the `kept` groups, in the order that `pack` takes them, and their loss.
internal fn code_groups(
  band: Band,
  tree: Tree,
  kept: [Size],
  precision: Precision,
) -> (List<Rotations>, Int) {
  require kept.size <= max_frequencies
  proved require tree.is_for(band.layout)
  proved require every node in kept { node < tree.groups.size }

  claim result.0.size == rotations_size(band.layout.shape, kept.size) and have_small_tilts(result.0)
  claim are_copied(band, tree, kept, result.0, kept.size)
  claim result.1 == kept.sum(node => node_loss(band, tree, precision, node))

  var batches: List<Coded?> = List.filled(tree.groups.size.ceil_div(lanes), none)
  var rotations = List.filled(rotations_size(band.layout.shape, kept.size), Rotations {}), lost = 0
  for at, node in kept {
    invariant every i, each in batches {
      if each is some(made) {
        is_coding(made, batch_of(band, tree, i), band.layout.shape, precision)
      }
    }

    invariant have_small_tilts(rotations) and are_copied(band, tree, kept, rotations, at)
    invariant lost == kept[..at].sum(each => node_loss(band, tree, precision, each))
      and 0 <= lost <= at * most_group_loss

    index = node / lanes
    if batches[index] is none {
      batch = tree_batch(band, tree, index)
      batches[index] = Coded { rotations: batch.rotations, losses: group_losses(batch, precision) }
    }

    coded = batches[index] else panic("the batch has been made")
    copy_lane(coded.rotations, node % lanes, edit rotations, at)
    lost += coded.losses[node % lanes]
  }

  (rotations, lost)
}

fn tree_batch(band: Band, tree: Tree, index: Size) -> Batch {
  require index < tree.groups.size.ceil_div(lanes)
  proved require tree.is_for(band.layout)

  make_batch(band, tree.groups[index * lanes..].first_items(lanes))
}

// Gives the group at `at` in a report the angles in one lane of `source`.
fn copy_lane(source: [Rotations], lane: Lane, edit rotations: [Rotations], at: Size) {
  require (at / lanes + 1) * source.size <= rotations.size
  proved require have_small_tilts(source) and have_small_tilts(rotations)

  claim have_small_tilts(rotations) and has_angles(rotations, at, source, lane)
  claim is_changed_only_at(old rotations, rotations, at / lanes * source.size, at % lanes)

  first = at / lanes * source.size
  for n, rotation in source {
    rotations[first + n].phase[at % lanes] = rotation.phase[lane]
    rotations[first + n].tilt[at % lanes] = rotation.tilt[lane]
  }
}

// The rest of this file is only for claims.

// What one of the tree's groups loses.
internal spec fn node_loss(band: Band, tree: Tree, precision: Precision, node: Int) -> Int {
  if batch_of(band, tree, node / lanes) is some(batch) {
    group_loss(batch, precision, node % lanes, batch.member_count)
  } else {
    0
  }
}

internal spec fn are_losses(losses: [Size], band: Band, tree: Tree, precision: Precision) -> Bool {
  every node, lost in losses {
    lost == node_loss(band, tree, precision, node) and lost <= most_group_loss
  }
}

internal spec fn are_all_losses(losses: [List<Size>], band: Band, tree: Tree) -> Bool {
  losses.size == max_precision and every i in 0..max_precision {
    losses[i].size >= tree.groups.size and are_losses(losses[i], band, tree, i + 1)
  }
}
