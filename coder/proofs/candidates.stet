// Why the losses of a map's groups add up to the loss of the matrices that it's decoded to.

part of candidates

// To a proof, this is none if the call doesn't return.
fn made_batch(layout: Layout, matrices: [Complex], tree: Tree, index: Size) -> Batch? {
  require index < tree.groups.size.ceil_div(lanes)
  proved require are_in_range(layout, matrices) and tree.is_for(layout)

  tree_batch(layout, matrices, fill_blanks(layout, matrices), tree, index)
}

spec fn batch_of(layout: Layout, matrices: [Complex], tree: Tree, index: Int) -> Batch? {
  if are_in_range(layout, matrices)
      and tree.is_for(layout)
      and 0 <= index < tree.groups.size.ceil_div(lanes) {
    made_batch(layout, matrices, tree, index)
  } else {
    none
  }
}

spec fn is_coding(coded: Coded, batch: Batch?, shape: Shape, precision: Precision) -> Bool {
  batch is some(made)
    and made.shape == shape
    and coded.rotations == made.rotations
    and every k in 0..lanes {
      coded.losses[k] == group_loss(made, precision, k, made.member_count)
        and coded.losses[k] <= most_group_loss
    }
}

// Whether the group at `at` in a report has the angles of one lane of `source`.
spec fn has_angles(rotations: [Rotations], at: Int, source: [Rotations], k: Lane) -> Bool {
  at >= 0 and every n, wanted in source {
    rotations.get(at / lanes * source.size + n) is some(rotation)
      and rotation.phase[at % lanes] == wanted.phase[k]
      and rotation.tilt[at % lanes] == wanted.tilt[k]
  }
}

// Whether nothing has changed before `first`, or in another lane.
spec fn is_changed_only_at(
  before: [Rotations],
  after: [Rotations],
  first: Int,
  lane: Lane,
) -> Bool {
  after.size == before.size and every i in 0..after.size {
    every k in 0..lanes {
      (i >= first and k == lane)
        or (after[i].phase[k] == before[i].phase[k] and after[i].tilt[k] == before[i].tilt[k])
    }
  }
}

// Whether the first `count` of the `kept` groups have their own batches' angles.
internal spec fn are_copied(
  layout: Layout,
  matrices: [Complex],
  tree: Tree,
  kept: [Size],
  rotations: [Rotations],
  count: Int,
) -> Bool {
  count <= kept.size and every at in 0..count {
    batch_of(layout, matrices, tree, kept[at] / lanes) is some(batch)
      and batch.shape == layout.shape
      and has_angles(rotations, at, batch.rotations, kept[at] % lanes)
  }
}

proof fn angles_are_rotations(
  rotations: [Rotations],
  at: Int,
  batch: Batch,
  k: Lane,
  precision: Precision,
) {
  require has_angles(rotations, at, batch.rotations, k)

  claim group_rotations(rotations, batch.shape, precision, at)
    == rotations_in(batch.rotations, precision, k)

  prove rotations.get(at / lanes * batch.rotations.size + batch.rotations.size - 1) is not none
}

internal proof fn groups_lose_truly(
  layout: Layout,
  ideal: [Complex],
  actual: [Complex],
  tree: Tree,
  kept: [Size],
  groups: [Group],
  rotations: [Rotations],
  precision: Precision,
  count: Int,
) {
  require tree.names(kept, groups), layout.is_covered_by(groups), 0 <= count <= kept.size
  require are_copied(layout, ideal, tree, kept, rotations, kept.size)
  require are_expanded(actual, layout.shape, groups, rotations, precision, groups.size)

  claim kept[..count].sum(node => node_loss(layout, ideal, tree, precision, node))
    == true_loss(layout.shape, ideal, actual, if count == 0 { 0 } else { groups[count - 1].end })

  if count > 0 {
    (at, node) = (count - 1, kept[count - 1])
    groups_lose_truly(layout, ideal, actual, tree, kept, groups, rotations, precision, at)
    if batch_of(layout, ideal, tree, node / lanes) is some(batch) {
      own = tree.groups[node / lanes * lanes..].first_items(lanes)
      angles_are_rotations(rotations, at, batch, node % lanes, precision)
      lane_loses_truly(batch, precision, ideal, actual, own, node % lanes)
    }
  }
}
