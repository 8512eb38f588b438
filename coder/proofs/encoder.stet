// How the blanks, the batches and the report fit together.

part of encoder

pub proof fn blanks_add_nothing(shape: Shape, ideal: [Complex], actual: [Complex], count: Size) {
  require count * shape.entry_count() <= ideal.size

  claim counts_only_measured(shape, ideal, actual, count)

  if count > 0 {
    (position, size) = (count - 1, shape.entry_count())
    blanks_add_nothing(shape, ideal, actual, position)
    prove ideal[..count * size] == ideal[..position * size] + entries_at(shape, ideal, position)
    if not is_measured(shape, ideal, position) {
      prove total_power(entries_at(shape, ideal, position)) == 0
      prove every stream in 0..shape.streams {
        column_at(ideal, shape, position, stream) == silence(shape)
      } by {
        column_is_in_entries(shape, ideal, position, stream)
      }

      loss.silence_loses_nothing(shape, ideal, actual, position)
    }
  }
}

internal proof fn decoded_matrices_are_short(layout: Layout, matrices: [Complex]) {
  require matrices.size == layout.entry_count(), decoder.are_within_tolerance(layout, matrices)

  claim are_short_matrices(matrices, layout.shape, layout.frequencies.size)

  prove every position in 0..layout.frequencies.size {
    every stream in 0..layout.shape.streams {
      vectors.power(column_at(matrices, layout.shape, position, stream)) <= 17 << 24
    }
  } by {
    column = column_at(matrices, layout.shape, position, stream)
    vectors.parts_are_within(
      dot(column, column).minus(model.ideal_dot(stream, stream, 28)),
      (1 << 28) * 6 / 1000,
    )
  }
}

spec fn are_joined(rotations: [Rotations], shape: Shape, batches: [Batch]) -> Bool {
  per_group = shape.rotation_count()
  rotations.size == batches.size * per_group and every index, batch in batches {
    (index + 1) * per_group <= rotations.size
      and rotations[index * per_group..(index + 1) * per_group] == batch.rotations
  }
}

proof fn joined_rotations_are_batches(
  rotations: [Rotations],
  shape: Shape,
  batches: [Batch],
  precision: Precision,
) {
  require are_joined(rotations, shape, batches)

  claim every group in 0..batches.size * lanes {
    group_rotations(rotations, shape, precision, group)
      == rotations_in(batches[group / lanes].rotations, precision, group % lanes)
  }
}

proof fn shortest_is_shortest(layout: Layout) {
  claim every other: Setting { report_size(layout, shortest) <= report_size(layout, other) } by {
    widest_groups_are_fewest(layout, other.grouping)
  }
}
