// Finds the one matrix that stands for each group of frequencies.

import ./average { average }
import ./columns { are_short_columns }
import ./fixed_point { lanes }
import ./layout { Group, Shape }
import ./matrices { Entries }
import ./members { are_padded }
import ./repeats { set_repeats_aside }
import ./rotations { Rotations, decompose, have_small_tilts }
import ./typical { typical_matrices }

// Returns its rotations, before rounding, for one group in each lane.
internal fn shared_rotations(
  shape: Shape,
  members: [Entries],
  member_count: Size,
  groups: [Group],
) -> List<Rotations> {
  require groups.size <= lanes, 1 <= member_count <= 64
  require members.size == member_count * shape.entry_count()
  proved require are_short_columns(members, shape)
    and are_padded(members, member_count, shape, groups)

  claim result.size == shape.rotation_count() and have_small_tilts(result)

  typical = typical_matrices(shape, members, member_count, groups)
  var mean = average(shape, members, member_count, groups, typical)
  set_repeats_aside(shape, members, typical, edit mean)
  var rotations = List.filled(shape.rotation_count(), Rotations {})
  decompose(shape, edit mean, edit rotations)
  rotations
}
