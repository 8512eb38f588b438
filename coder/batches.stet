// Keeps what the coder needs of 16 groups, so that it can measure them at any precision.

import ./bands { Band }
import ./columns { are_short_columns }
import ./fixed_point { lanes }
import ./layout { Group, Layout, Shape }
import ./matrices { Entries }
import ./members { are_gathered, gather, gathered_columns_are_short }
import ./rotations { Rotations, have_small_tilts }
import ./setting { Grouping }
import ./sharing { shared_rotations }
import ./voters { without_blanks }

// Up to 16 groups, one in each lane.
internal type Batch {
  internal readonly shape: Shape,
  // A matrix for each member of the groups, with the middle one first. A lane that has run out of
  // members holds zeros, which add nothing to any sum. So does a blank, which keeps it out of the
  // loss.
  internal readonly members: List<Entries>,
  internal readonly member_count: Size,
  // The rotations of the matrices that the groups share, before rounding.
  internal readonly rotations: List<Rotations>,
}
  claim @member_count <= 64 and @members.size == @member_count * @shape.entry_count()
  claim are_short_columns(@members, @shape)
  claim @rotations.size == @shape.rotation_count() and have_small_tilts(@rotations)

internal fn batch_count(layout: Layout, grouping: Grouping) -> Size {
  layout.groups(grouping).size.ceil_div(lanes)
}

internal fn batch_groups(layout: Layout, grouping: Grouping, index: Size) -> [Group] {
  require index < batch_count(layout, grouping)

  layout.groups(grouping)[index * lanes..].first_items(lanes)
}

internal fn make_batch(band: Band, groups: [Group]) -> Batch {
  require 1 <= groups.size <= lanes
  proved require every group in groups { band.layout.has_group(group) }

  claim result.shape == band.layout.shape
  claim are_gathered(result.members, result.member_count, result.shape, band.matrices, groups)

  (shape, matrices) = (band.layout.shape, band.matrices)
  var member_count: Size = 0
  for group in groups { member_count = max(member_count, group.size()) }

  members = gather(shape, matrices, groups, member_count)
  proof gathered_columns_are_short(members, member_count, shape, matrices, groups)

  rotations = if band.has_blanks() {
    voting = without_blanks(band, groups)
    voting_members = gather(shape, voting.matrices, voting.groups, member_count)
    shared_rotations(shape, voting_members, member_count, voting.groups)
  } else {
    shared_rotations(shape, members, member_count, groups)
  }

  Batch { shape, members, member_count, rotations }
}
