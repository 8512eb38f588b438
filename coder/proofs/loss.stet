// Why the loss that's added up by batch, member and lane is the loss of the returned matrices.

part of loss

proof fn missed_power_is_small(v: [Number], w: [Number]) {
  require v.size == w.size, power(v) <= most_power, power(w) <= most_power

  claim 0 <= missed_power(v, w) <= power(v) * power(w) <= most_power * most_power

  vectors.dot_is_at_most_powers(v, w)
  vectors.power_grows(v, v.size)
}

proof fn columns_are_short(
  batch: Batch,
  precision: Precision,
  decoded: [Entries],
  member: Size,
  stream: Size,
) {
  spec shape = batch.shape

  require decoded.size == shape.entry_count(), are_built(decoded, shape, batch.rotations, precision)
  require member < batch.member_count, stream < shape.streams

  spec column = member * shape.streams + stream
  claim (column + 1) * shape.antennas <= batch.members.size
    and (stream + 1) * shape.antennas <= decoded.size
  claim is_short_column(batch.members[column * shape.antennas..][..shape.antennas])
  claim is_short_column(decoded[stream * shape.antennas..][..shape.antennas])
  claim every k in 0..lanes {
    stream_miss(batch, precision, member, k, stream) == missed_power(
      numbers_in(batch.members[column * shape.antennas..][..shape.antennas], k),
      numbers_in(decoded[stream * shape.antennas..][..shape.antennas], k),
    )
  }

  slice_is_column(batch.members, shape, column)
  slice_is_column(decoded, shape, stream)
  prove every k in 0..lanes { power(column_of(decoded, shape, stream, k)) <= most_power } by {
    model.decoded_column_is_short(
      shape.antennas,
      stream,
      rotations_in(batch.rotations, precision, k),
    )
  }
}

// Whether each frequency has the matrix that its group's lane of its group's batch describes.
internal spec fn follow_batches(
  actual: [Complex],
  shape: Shape,
  groups: [Group],
  batches: [Batch],
  precision: Precision,
) -> Bool {
  every index, group in groups {
    batches.get(index / lanes) is some(batch) and every position in group.start..group.end {
      has_matrix(actual, shape, position, rotations_in(batch.rotations, precision, index % lanes))
    }
  }
}

// The first `count` batches lose what their frequencies do.
internal proof fn batches_lose_truly(
  band: Band,
  actual: [Complex],
  setting: Setting,
  batches: [Batch],
  count: Size,
) {
  spec groups = band.layout.groups(setting.grouping)

  require count <= batches.size, are_first_batches(batches, band, setting.grouping)
  require follow_batches(actual, band.layout.shape, groups, batches, setting.precision)

  claim batches_loss(band, setting, count)
    == true_loss(band.layout.shape, band.matrices, actual, start_of(groups, count * lanes))

  if count > 0 {
    (index, batch) = (count - 1, batches[count - 1])
    batches_lose_truly(band, actual, setting, batches, index)
    prove known_batch(band, setting.grouping, index) == batch
    own = batch_groups(band.layout, setting.grouping, index)
    prove every k, group in own {
      group == groups[index * lanes + k] and has_lane(actual, batch, setting.precision, group, k)
    } by {
      index_splits(index, k, lanes)
    }

    batch_loses_truly(batch, setting.precision, band.matrices, actual, own, lanes)
    members_and_lanes_swap(batch, setting.precision)
  }
}

// Where a group starts, or where the last one ends if there's no such group.
spec fn start_of(groups: [Group], index: Int) -> Int {
  if groups.get(index) is some(group) { group.start } else { groups.last()?.end else 0 }
}

internal spec fn has_lane(
  actual: [Complex],
  batch: Batch,
  precision: Precision,
  group: Group,
  k: Lane,
) -> Bool {
  every position in group.start..group.end {
    has_matrix(actual, batch.shape, position, rotations_in(batch.rotations, precision, k))
  }
}

// What one lane's first `count` members lose.
internal spec fn group_loss(batch: Batch, precision: Precision, k: Int, count: Int) -> Int {
  range_list(0, count).sum(member => lane_loss(batch, precision, member, k))
}

spec fn groups_loss(batch: Batch, precision: Precision, count: Int) -> Int {
  range_list(0, count).sum(k => group_loss(batch, precision, k, batch.member_count))
}

proof fn members_and_lanes_swap(batch: Batch, precision: Precision) {
  claim batch_loss(batch, precision) == groups_loss(batch, precision, lanes)

  sum_by_rows_or_columns(
    range_list(0, batch.member_count),
    range_list(0, lanes),
    (member, k) => lane_loss(batch, precision, member, k),
    member => lanes_loss(batch, precision, member, lanes),
    k => group_loss(batch, precision, k, batch.member_count),
  )
}

// A batch's first `count` lanes lose what their frequencies do.
proof fn batch_loses_truly(
  batch: Batch,
  precision: Precision,
  ideal: [Complex],
  actual: [Complex],
  groups: [Group],
  count: Size,
) {
  require count <= lanes,
    1 <= groups.size <= lanes,
    every i in 1..groups.size { groups[i].start == groups[i - 1].end }
  require are_gathered(batch.members, batch.member_count, batch.shape, ideal, groups)
  require every k, group in groups { has_lane(actual, batch, precision, group, k) }

  claim groups_loss(batch, precision, count)
    == true_loss(batch.shape, ideal, actual, start_of(groups, count))
      - true_loss(batch.shape, ideal, actual, groups[0].start)

  if count > 0 {
    k = count - 1
    batch_loses_truly(batch, precision, ideal, actual, groups, k)
    lane_loses_truly(batch, precision, ideal, actual, groups, k)
  }
}

// One lane loses what its group's frequencies do, wherever the other lanes' groups are.
internal proof fn lane_loses_truly(
  batch: Batch,
  precision: Precision,
  ideal: [Complex],
  actual: [Complex],
  groups: [Group],
  k: Lane,
) {
  require are_gathered(batch.members, batch.member_count, batch.shape, ideal, groups)
  require k >= groups.size or has_lane(actual, batch, precision, groups[k], k)

  claim group_loss(batch, precision, k, batch.member_count)
    == if k < groups.size {
      true_loss(batch.shape, ideal, actual, groups[k].end)
        - true_loss(batch.shape, ideal, actual, groups[k].start)
    } else {
      0
    }

  prove every member in 0..batch.member_count {
    lane_loss(batch, precision, member, k)
      == if k < groups.size and member < groups[k].size() {
        frequency_loss(batch.shape, ideal, actual, member_position(groups[k], member))
      } else {
        0
      }
  } by {
    member_loses_truly(batch, precision, ideal, actual, groups, member, k)
  }

  if k < groups.size {
    group_loses_truly(batch, precision, ideal, actual, groups[k], k, batch.member_count)
  }
}

proof fn member_loses_truly(
  batch: Batch,
  precision: Precision,
  ideal: [Complex],
  actual: [Complex],
  groups: [Group],
  member: Size,
  k: Lane,
) {
  require member < batch.member_count,
    are_gathered(batch.members, batch.member_count, batch.shape, ideal, groups)
  require k >= groups.size or has_lane(actual, batch, precision, groups[k], k)

  claim lane_loss(batch, precision, member, k)
    == if k < groups.size and member < groups[k].size() {
      frequency_loss(batch.shape, ideal, actual, member_position(groups[k], member))
    } else {
      0
    }

  shape = batch.shape
  if k < groups.size and member < groups[k].size() {
    position = member_position(groups[k], member)
    prove every stream in 0..shape.streams {
      stream_miss(batch, precision, member, k, stream) == missed_power(
        column_at(ideal, shape, position, stream),
        column_at(actual, shape, position, stream),
      )
    }
  } else {
    prove every stream in 0..shape.streams {
      stream_miss(batch, precision, member, k, stream) == 0
    } by {
      w = decoded_column(shape.antennas, stream, rotations_in(batch.rotations, precision, k))
      vectors.dot_with_zeros(silence(shape), w, shape.antennas)
    }
  }
}

// Until the middle member's turn comes, it has been counted in place of the first.
proof fn group_loses_truly(
  batch: Batch,
  precision: Precision,
  ideal: [Complex],
  actual: [Complex],
  group: Group,
  k: Lane,
  count: Size,
) {
  spec shape = batch.shape

  require every member in 0..count {
    lane_loss(batch, precision, member, k)
      == if member < group.size() {
        frequency_loss(shape, ideal, actual, member_position(group, member))
      } else {
        0
      }
  }

  claim group_loss(batch, precision, k, count)
    == true_loss(shape, ideal, actual, min(group.start + count, group.end))
      - true_loss(shape, ideal, actual, group.start)
      + if 0 < count <= group.size() / 2 {
        frequency_loss(shape, ideal, actual, group.start + group.size() / 2)
          - frequency_loss(shape, ideal, actual, group.start)
      } else {
        0
      }

  if count > 0 {
    group_loses_truly(batch, precision, ideal, actual, group, k, count - 1)
  }
}

// So the loss fits in a Size.
internal proof fn true_loss_is_small(layout: Layout, ideal: [Complex], actual: [Complex]) {
  require are_short_matrices(ideal, layout.shape, layout.frequencies.size)
  require are_short_matrices(actual, layout.shape, layout.frequencies.size)

  claim 0 <= true_loss(layout.shape, ideal, actual, layout.frequencies.size) <= 1 << 52

  shape = layout.shape
  prove every position in 0..layout.frequencies.size {
    0 <= frequency_loss(shape, ideal, actual, position) <= 1 << 36
  } by {
    streams_miss_little(layout, ideal, actual, position, shape.streams)
  }
}

proof fn streams_miss_little(
  layout: Layout,
  ideal: [Complex],
  actual: [Complex],
  position: Size,
  count: Size,
) {
  spec shape = layout.shape

  require are_short_matrices(ideal, layout.shape, layout.frequencies.size)
  require are_short_matrices(actual, layout.shape, layout.frequencies.size)
  require position < layout.frequencies.size, count <= shape.streams

  claim 0 <= missed_at(shape, ideal, actual, position, count) <= count << 57

  if count > 0 {
    streams_miss_little(layout, ideal, actual, position, count - 1)
    missed_power_is_small(
      column_at(ideal, shape, position, count - 1),
      column_at(actual, shape, position, count - 1),
    )
  }
}

internal proof fn silence_loses_nothing(
  shape: Shape,
  ideal: [Complex],
  actual: [Complex],
  position: Int,
) {
  require every stream in 0..shape.streams {
    column_at(ideal, shape, position, stream) == silence(shape)
  }

  claim frequency_loss(shape, ideal, actual, position) == 0

  prove every stream in 0..shape.streams {
    missed_power(
      column_at(ideal, shape, position, stream),
      column_at(actual, shape, position, stream),
    ) == 0
  } by {
    vectors.dot_with_zeros(
      silence(shape),
      column_at(actual, shape, position, stream),
      shape.antennas,
    )
  }
}
