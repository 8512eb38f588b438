// How the blanks, the batches and the report fit together.

part of encoder

pub proof fn blanks_add_nothing(shape: Shape, ideal: [Complex], actual: [Complex], count: Size) {
  require count * shape.entry_count() <= ideal.size

  claim counts_only_measured(shape, ideal, actual, count)

  if count > 0 {
    (position, size) = (count - 1, shape.entry_count())
    blanks_add_nothing(shape, ideal, actual, position)
    prove ideal[..count * size] == ideal[..position * size] + entries_at(shape, ideal, position)
    if not is_measured(shape, ideal, position) {
      prove total_power(entries_at(shape, ideal, position)) == 0
      prove every stream in 0..shape.streams {
        column_at(ideal, shape, position, stream) == silence(shape)
      } by {
        column_is_in_entries(shape, ideal, position, stream)
      }

      loss.silence_loses_nothing(shape, ideal, actual, position)
    }
  }
}

spec fn are_joined(rotations: [Rotations], shape: Shape, batches: [Batch]) -> Bool {
  per_group = shape.rotation_count()
  rotations.size == batches.size * per_group and every index, batch in batches {
    (index + 1) * per_group <= rotations.size
      and rotations[index * per_group..(index + 1) * per_group] == batch.rotations
  }
}

proof fn joined_batches_lose_truly(
  band: Band,
  setting: Setting,
  batches: [Batch],
  rotations: [Rotations],
) {
  spec shape = band.layout.shape
  spec groups = band.layout.groups(setting.grouping)

  require batches.size == batch_count(band.layout, setting.grouping)
  require are_first_batches(batches, band, setting.grouping), are_joined(rotations, shape, batches)

  claim is_lost_by(whole_loss(band, setting), band, groups, rotations, setting.precision)

  prove every actual: List<Complex> {
    if are_expanded(actual, shape, groups, rotations, setting.precision, groups.size) {
      whole_loss(band, setting)
        == true_loss(shape, band.matrices, actual, band.layout.frequencies.size)
    }
  } by {
    if are_expanded(actual, shape, groups, rotations, setting.precision, groups.size) {
      prove follow_batches(actual, shape, groups, batches, setting.precision)
      batches_lose_truly(band, actual, setting, batches, batches.size)
    }
  }
}

proof fn shortest_is_shortest(layout: Layout) {
  claim every other: Setting { report_size(layout, shortest) <= report_size(layout, other) } by {
    widest_groups_are_fewest(layout, other.grouping)
  }
}
