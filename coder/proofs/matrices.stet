// Why each frequency gets its own group's matrix.

part of matrices

proof fn entry_is_short(
  working: [Complexes],
  shape: Shape,
  rotations: [Rotation],
  at: Int,
  k: Lane,
) {
  require working.size == shape.entry_count(),
    0 <= at < working.size,
    model.are_rotations(rotations)
  require every stream in 0..shape.streams {
    column_in(working, shape, stream, k)
      == model.built_column(shape.antennas, stream, rotations, 0, 1)
  }

  claim working[at].lane(k).has_parts_within(longest)

  (stream, row) = (at / shape.antennas, at % shape.antennas)
  column = column_in(working, shape, stream, k)
  built_column_is_short(shape.antennas, stream, rotations, 0, 1)
  power_grows(column, shape.antennas)
  parts_are_within(column[row], longest)
}

// Whether the positions `start..end` have been given one lane's matrix, and those before them left
// alone.
spec fn is_shared(
  before: [Complex],
  after: [Complex],
  start: Int,
  end: Int,
  built: [Entries],
  k: Lane,
) -> Bool {
  after.size == before.size
    and (every i in 0..start * built.size { after.get(i) == before.get(i) })
    and every position in start..end {
      every i in 0..built.size {
        after.get(position * built.size + i) == unpacked(built[i][k])
      }
    }
}

proof fn one_more_is_expanded(
  before: [Complex],
  after: [Complex],
  shape: Shape,
  groups: [Group],
  rotations: [Rotations],
  precision: Precision,
  built: [Entries],
  index: Int,
) {
  require 0 <= index < groups.size, built.size == shape.entry_count()
  require every i in 0..index { groups[i].end <= groups[index].start }
  require are_expanded(before, shape, groups, rotations, precision, index)
  require is_shared(before, after, groups[index].start, groups[index].end, built, index % lanes)
  require every stream in 0..shape.streams {
    column_of(built, shape, stream, index % lanes)
      == decoded_column(shape.antennas, stream, group_rotations(rotations, shape, precision, index))
  }

  claim are_expanded(after, shape, groups, rotations, precision, index + 1)

  group = groups[index]
  prove every position in 0..group.start {
    every stream in 0..shape.streams {
      column_at(after, shape, position, stream) == column_at(before, shape, position, stream)
    }
  }

  prove every position in group.start..group.end {
    every stream in 0..shape.streams {
      column_at(after, shape, position, stream) == column_of(built, shape, stream, index % lanes)
    }
  }
}
