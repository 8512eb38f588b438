// Why the losses of a map's groups add up to the loss of the matrices that it's decoded to.

part of candidates

// To a proof, this is none if the call doesn't return.
fn made_batch(band: Band, tree: Tree, index: Size) -> Batch? {
  require index < tree.groups.size.ceil_div(lanes)
  proved require tree.is_for(band.layout)

  tree_batch(band, tree, index)
}

spec fn batch_of(band: Band, tree: Tree, index: Int) -> Batch? {
  if tree.is_for(band.layout) and 0 <= index < tree.groups.size.ceil_div(lanes) {
    made_batch(band, tree, index)
  } else {
    none
  }
}

spec fn is_coding(coded: Coded, batch: Batch?, shape: Shape, precision: Precision) -> Bool {
  batch is some(made)
    and made.shape == shape
    and coded.rotations == made.rotations
    and every k in 0..lanes {
      coded.losses[k] == group_loss(made, precision, k, made.member_count)
        and coded.losses[k] <= most_group_loss
    }
}

// Whether the group at `at` in a report has the angles of one lane of `source`.
spec fn has_angles(rotations: [Rotations], at: Int, source: [Rotations], k: Lane) -> Bool {
  at >= 0 and every n, wanted in source {
    rotations.get(at / lanes * source.size + n) is some(rotation)
      and rotation.phase[at % lanes] == wanted.phase[k]
      and rotation.tilt[at % lanes] == wanted.tilt[k]
  }
}

// Whether nothing has changed before `first`, or in another lane.
spec fn is_changed_only_at(
  before: [Rotations],
  after: [Rotations],
  first: Int,
  lane: Lane,
) -> Bool {
  after.size == before.size and every i in 0..after.size {
    every k in 0..lanes {
      (i >= first and k == lane)
        or (after[i].phase[k] == before[i].phase[k] and after[i].tilt[k] == before[i].tilt[k])
    }
  }
}

// Whether the first `count` of the `kept` groups have their own batches' angles.
internal spec fn are_copied(
  band: Band,
  tree: Tree,
  kept: [Size],
  rotations: [Rotations],
  count: Int,
) -> Bool {
  count <= kept.size and every at in 0..count {
    batch_of(band, tree, kept[at] / lanes) is some(batch)
      and batch.shape == band.layout.shape
      and has_angles(rotations, at, batch.rotations, kept[at] % lanes)
  }
}

proof fn angles_are_rotations(
  rotations: [Rotations],
  at: Int,
  batch: Batch,
  k: Lane,
  precision: Precision,
) {
  require has_angles(rotations, at, batch.rotations, k)

  claim group_rotations(rotations, batch.shape, precision, at)
    == rotations_in(batch.rotations, precision, k)

  prove rotations.get(at / lanes * batch.rotations.size + batch.rotations.size - 1) is not none
}

internal proof fn kept_groups_lose_truly(
  band: Band,
  tree: Tree,
  kept: [Size],
  groups: [Group],
  rotations: [Rotations],
  precision: Precision,
) {
  spec shape = band.layout.shape
  spec lost = kept.sum(node => node_loss(band, tree, precision, node))

  require tree.names(kept, groups), band.layout.is_covered_by(groups)
  require are_copied(band, tree, kept, rotations, kept.size)

  claim is_lost_by(lost, band, groups, rotations, precision)

  prove every actual: List<Complex> {
    if are_expanded(actual, shape, groups, rotations, precision, groups.size) {
      lost == true_loss(shape, band.matrices, actual, band.layout.frequencies.size)
    }
  } by {
    if are_expanded(actual, shape, groups, rotations, precision, groups.size) {
      groups_lose_truly(band, actual, tree, kept, groups, rotations, precision, kept.size)
    }
  }
}

proof fn groups_lose_truly(
  band: Band,
  actual: [Complex],
  tree: Tree,
  kept: [Size],
  groups: [Group],
  rotations: [Rotations],
  precision: Precision,
  count: Int,
) {
  require tree.names(kept, groups), band.layout.is_covered_by(groups), 0 <= count <= kept.size
  require are_copied(band, tree, kept, rotations, kept.size)
  require are_expanded(actual, band.layout.shape, groups, rotations, precision, groups.size)

  claim kept[..count].sum(node => node_loss(band, tree, precision, node)) == true_loss(
    band.layout.shape,
    band.matrices,
    actual,
    if count == 0 { 0 } else { groups[count - 1].end },
  )

  if count > 0 {
    (at, node) = (count - 1, kept[count - 1])
    groups_lose_truly(band, actual, tree, kept, groups, rotations, precision, at)
    if batch_of(band, tree, node / lanes) is some(batch) {
      own = tree.groups[node / lanes * lanes..].first_items(lanes)
      angles_are_rotations(rotations, at, batch, node % lanes, precision)
      lane_loses_truly(batch, precision, band.matrices, actual, own, node % lanes)
    }
  }
}
