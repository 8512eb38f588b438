// Gathers the matrices of up to 16 groups' members, with one group in each lane.

import ./columns {
  are_short_columns, are_short_matrices, is_short_column, most_power, numbers_in, silence,
  slice_is_column,
}
import ./fixed_point { Lane, lanes }
import ./layout { Group, Shape }
import ./matrices { Complex, Entries, column_at, column_of, packed, unpacked }
import ./vectors { Number, power }

part proofs/members

// Returns a matrix for each member, with the middle one first. A lane that has run out of members
// holds zeros, which add nothing to any sum.
internal fn gather(
  shape: Shape,
  matrices: [Complex],
  groups: [Group],
  member_count: Size,
) -> List<Entries> {
  require groups.size <= lanes, member_count <= 64
  proved require every group in groups {
    group.size() <= member_count and group.end * shape.entry_count() <= matrices.size
  }

  claim are_gathered(result, member_count, shape, matrices, groups)

  size = shape.entry_count()
  var members = List.filled(member_count * size, [u32(0); lanes])
  for lane, group in groups {
    invariant are_gathered_up_to(members, member_count, shape, matrices, groups, lane, 0)

    for member in 0..group.size() {
      spec before = members
      position = member_position(group, member)
      copy_to_lane(edit members, member * size, lane, matrices[position * size..][..size])
      proof one_more_is_gathered(
        before, members, member_count, shape, matrices, groups, lane, member,
      )
    }
  }

  members
}

// The middle member and the first one change places.
internal inline fn member_position(group: Group, member: Size) -> Size {
  require member < group.size()

  middle = group.size() / 2
  group.start + if member == 0 { middle } else if member == middle { 0 } else { member }
}

inline fn copy_to_lane(edit members: [Entries], first: Size, lane: Lane, matrix: [Complex]) {
  require first + matrix.size <= members.size

  claim is_copied(old members, members, first, lane, matrix)

  for i, entry in matrix { members[first + i][lane] = packed(entry) }
}

// The rest of this file is only for claims.

// Whether each lane has its group's matrices, and then zeros.
internal spec fn are_gathered(
  members: [Entries],
  member_count: Size,
  shape: Shape,
  matrices: [Complex],
  groups: [Group],
) -> Bool {
  (every group in groups { group.size() <= member_count })
    and are_gathered_up_to(members, member_count, shape, matrices, groups, groups.size, 0)
}

// The same, for the lanes before `lane`, and the first `more` members in that one.
spec fn are_gathered_up_to(
  members: [Entries],
  member_count: Size,
  shape: Shape,
  matrices: [Complex],
  groups: [Group],
  lane: Int,
  more: Int,
) -> Bool {
  members.size == member_count * shape.entry_count() and every k in 0..lanes {
    every member in 0..member_count {
      every stream in 0..shape.streams {
        member_column(members, shape, member, stream, k)
          == if (k < lane or (k == lane and member < more))
              and k < groups.size
              and member < groups[k].size() {
                column_at(matrices, shape, member_position(groups[k], member), stream)
              } else {
                silence(shape)
              }
      }
    }
  }
}

internal spec fn member_column(
  members: [Entries],
  shape: Shape,
  member: Int,
  stream: Int,
  k: Lane,
) -> [Number] {
  column_of(members, shape, member * shape.streams + stream, k)
}

// Whether a lane holds zeros once it has run out of members.
internal spec fn are_padded(
  members: [Entries],
  member_count: Size,
  shape: Shape,
  groups: [Group],
) -> Bool {
  (every group in groups { group.size() <= member_count }) and every k in 0..lanes {
    every member in size_of(groups, k)..member_count {
      every stream in 0..shape.streams {
        member_column(members, shape, member, stream, k) == silence(shape)
      }
    }
  }
}

internal spec fn size_of(groups: [Group], k: Lane) -> Int {
  if k < groups.size { groups[k].end - groups[k].start } else { 0 }
}
