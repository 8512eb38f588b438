// Says whose matrices a group's angles come from, when some frequencies weren't measured.

import ./bands { Band }
import ./blanks {
  column_is_in_entries, entries_at, gap, is_measured, is_source, matrix_at,
  only_measured_is_own_source,
}
import ./columns { are_short_matrices, most_power }
import ./fixed_point { lanes }
import ./layout { Group, Layout }
import ./matrices { Complex, column_at }
import ./vectors { power }

// The positions of the matrices that a group's angles are found from. Those are its measured
// members', so a guess never outvotes a measurement. If it has none, they're its blanks' sources.
fn voters(band: Band, group: Group) -> List<Size> {
  spec layout = band.layout
  spec matrices = band.matrices
  proved require layout.has_group(group)

  spec measured =
    range_list(group.start, group.end).filter(at => is_measured(layout.shape, matrices, at))
  claim if measured.size > 0 {
    result == measured
  } else {
    result.size == group.size()
      and every i, voter in result { is_source(layout, matrices, group.start + i, voter) }
  }

  claim 1 <= result.size <= group.size()
    and every voter in result { voter < layout.frequencies.size }

  // No frequency is steered from far away, and a measured one only by its neighbors.
  claim every voter in result {
    every member in group.start..group.end {
      gap(layout, member, voter)
        <= if is_measured(layout.shape, matrices, member) { 63 } else { 126 }
    }
  }

  var found = List<Size>()
  for position in group.start..group.end {
    invariant found
      == range_list(group.start, position).filter(at => is_measured(layout.shape, matrices, at))

    source = band.source_of(position)
    proof only_measured_is_own_source(layout, matrices, position, source)
    if source == position { found.push(position) }
  }

  if not found.is_empty() { return found }

  prove every member in group.start..group.end { not is_measured(layout.shape, matrices, member) }
  for position in group.start..group.end {
    invariant found.size == position - group.start
      and every i, voter in found { is_source(layout, matrices, group.start + i, voter) }

    found.push(band.source_of(position))
  }

  found
}

// The matrices of some groups' voters, and where each group's are among them.
internal data Voting { matrices: List<Complex>, groups: List<Group> }

internal fn without_blanks(band: Band, groups: [Group]) -> Voting {
  require groups.size <= lanes
  proved require every group in groups { band.layout.has_group(group) }

  spec count = result.matrices.size / band.layout.shape.entry_count()
  claim are_short_matrices(result.matrices, band.layout.shape, count)
  claim result.groups.size == groups.size
    and every i, group in result.groups { group.size() <= groups[i].size() and group.end <= count }

  (layout, matrices) = (band.layout, band.matrices)
  var positions = List<Size>(), voting_groups = List<Group>()
  for done, group in groups {
    invariant positions.size <= 64 * done
      and every position in positions { position < layout.frequencies.size }
    invariant voting_groups.size == done and every i, each in voting_groups {
      each.size() <= groups[i].size() and each.end <= positions.size
    }

    start = positions.size
    positions.append(voters(band, group))
    voting_groups.push(Group { start, end: positions.size })
  }

  var voting = List<Complex>()
  for done, position in positions {
    // Each is a copy of a given matrix, so it's as fit for the arithmetic as those are.
    invariant are_short_matrices(voting, layout.shape, done)

    spec before = voting
    voting.extend(matrix_at(layout.shape, matrices, position))
    proof one_more_is_short(before, voting, done, layout, matrices, position)
  }

  Voting { matrices: voting, groups: voting_groups }
}

// The rest of this file is only for the proofs.

proof fn one_more_is_short(
  before: [Complex],
  after: [Complex],
  count: Size,
  layout: Layout,
  matrices: [Complex],
  source: Size,
) {
  spec shape = layout.shape

  require are_short_matrices(before, shape, count)
  require are_short_matrices(matrices, shape, layout.frequencies.size)
  require source < layout.frequencies.size, after == before + entries_at(shape, matrices, source)

  claim are_short_matrices(after, shape, count + 1)

  prove every position in 0..count + 1 {
    every stream in 0..shape.streams {
      power(column_at(after, shape, position, stream)) <= most_power
    }
  } by {
    column_is_in_entries(shape, after, position, stream)
    if position < count {
      prove entries_at(shape, after, position) == entries_at(shape, before, position)
      column_is_in_entries(shape, before, position, stream)
    } else {
      column_is_in_entries(shape, matrices, source, stream)
    }
  }
}
