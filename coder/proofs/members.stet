// Why each lane holds its group's own matrices.

part of members

spec fn is_copied(
  before: [Entries],
  after: [Entries],
  first: Int,
  lane: Lane,
  matrix: [Complex],
) -> Bool {
  after.size == before.size and every i in 0..after.size {
    every k in 0..lanes {
      unpacked(after[i][k])
        == if k == lane and first <= i < first + matrix.size {
          matrix[i - first]
        } else {
          unpacked(before[i][k])
        }
    }
  }
}

proof fn one_more_is_gathered(
  before: [Entries],
  after: [Entries],
  member_count: Size,
  shape: Shape,
  matrices: [Complex],
  groups: [Group],
  lane: Lane,
  more: Size,
) {
  require lane < groups.size, more < groups[lane].size(), more < member_count
  require (member_position(groups[lane], more) + 1) * shape.entry_count() <= matrices.size
  require are_gathered_up_to(before, member_count, shape, matrices, groups, lane, more)
  require is_copied(
    before,
    after,
    more * shape.entry_count(),
    lane,
    matrices[member_position(groups[lane], more) * shape.entry_count()..][..shape.entry_count()],
  )

  claim are_gathered_up_to(after, member_count, shape, matrices, groups, lane, more + 1)

  (size, position) = (shape.entry_count(), member_position(groups[lane], more))
  prove every k in 0..lanes {
    every member in 0..member_count {
      every stream in 0..shape.streams {
        member_column(after, shape, member, stream, k)
          == if k == lane and member == more {
            column_at(matrices, shape, position, stream)
          } else {
            member_column(before, shape, member, stream, k)
          }
      }
    }
  } by {
    mul_monotonic(stream + 1, shape.streams, shape.antennas)
    mul_monotonic(member + 1, member_count, size)
    if member < more { mul_monotonic(member + 1, more, size) }
    if member > more { mul_monotonic(more + 1, member, size) }
  }
}

internal proof fn gathered_columns_are_short(
  members: [Entries],
  member_count: Size,
  shape: Shape,
  matrices: [Complex],
  groups: [Group],
) {
  spec count = matrices.size / shape.entry_count()

  require are_gathered(members, member_count, shape, matrices, groups)
  require are_short_matrices(matrices, shape, count), every group in groups { group.end <= count }

  claim are_short_columns(members, shape)

  vectors.dot_with_zeros(silence(shape), silence(shape), shape.antennas)
  prove every column in 0..member_count * shape.streams {
    every k in 0..lanes { power(column_of(members, shape, column, k)) <= most_power }
  } by {
    (member, stream) = (column / shape.streams, column % shape.streams)
    prove column_of(members, shape, column, k) == member_column(members, shape, member, stream, k)
  }
}

internal proof fn member_is_short(
  members: [Entries],
  member_count: Size,
  shape: Shape,
  member: Size,
  stream: Size,
) {
  require members.size == member_count * shape.entry_count(), are_short_columns(members, shape)
  require member < member_count, stream < shape.streams

  spec column = member * shape.streams + stream
  claim (column + 1) * shape.antennas <= members.size
  claim is_short_column(members[column * shape.antennas..][..shape.antennas])
  claim every k in 0..lanes {
    numbers_in(members[column * shape.antennas..][..shape.antennas], k)
      == member_column(members, shape, member, stream, k)
  }

  slice_is_column(members, shape, column)
}
