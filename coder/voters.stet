// Says whose matrices a group's angles come from, when some frequencies weren't measured.

import ./blanks {
  are_sources, column_is_in_entries, entries_at, gap, is_measured, matrix_at,
  only_measured_is_own_source,
}
import ./columns { are_in_range, are_short_matrices, most_power }
import ./fixed_point { lanes }
import ./layout { Group, Layout }
import ./matrices { Complex, column_at }
import ./vectors { power }

// The positions of the matrices that a group's angles are found from. Those are its measured
// members', so a guess never outvotes a measurement. If it has none, they're its blanks' sources.
fn voters(
  layout: Layout,
  matrices: ProofOnly<[Complex]>,
  sources: [Size?],
  group: Group,
) -> List<Size> {
  proved require are_sources(sources, layout, matrices) and layout.has_group(group)

  spec measured =
    range_list(group.start, group.end).filter(at => is_measured(layout.shape, matrices, at))
  claim if measured.size > 0 {
    result == measured
  } else {
    result.size == group.size() and every i, voter in result {
      if sources[group.start + i] is some(source) { voter == source }
    }
  }

  claim 1 <= result.size <= group.size()
    and every voter in result { voter < layout.frequencies.size }

  // No frequency is steered from far away, and a measured one only by its neighbors.
  claim every voter in result {
    every member in group.start..group.end {
      gap(layout, member, voter)
        <= if is_measured(layout.shape, matrices, member) { 63 } else { 126 }
    }
  }

  var found = List<Size>()
  for position in group.start..group.end {
    invariant found
      == range_list(group.start, position).filter(at => is_measured(layout.shape, matrices, at))

    proof only_measured_is_own_source(layout, matrices, position, sources[position])
    if sources[position] == position { found.push(position) }
  }

  if not found.is_empty() { return found }

  prove every member in group.start..group.end { not is_measured(layout.shape, matrices, member) }
  for position in group.start..group.end {
    invariant found.size == position - group.start and every i, voter in found {
      voter < layout.frequencies.size
        and gap(layout, group.start + i, voter) < 64
        and if sources[group.start + i] is some(source) { voter == source }
    }

    found.push(sources[position] else position)
  }

  found
}

// Makes a band that has just the groups' voters, and returns its matrices and its groups.
internal fn without_blanks(
  layout: Layout,
  matrices: [Complex],
  sources: [Size?],
  groups: [Group],
) -> (List<Complex>, List<Group>) {
  require groups.size <= lanes
  proved require are_in_range(layout, matrices)
    and are_sources(sources, layout, matrices)
    and every group in groups { layout.has_group(group) }

  spec count = result.0.size / layout.shape.entry_count()
  claim are_short_matrices(result.0, layout.shape, count)
  claim result.1.size == groups.size
    and every i, group in result.1 { group.size() <= groups[i].size() and group.end <= count }

  var positions = List<Size>(), voting_groups = List<Group>()
  for done, group in groups {
    invariant positions.size <= 64 * done
      and every position in positions { position < layout.frequencies.size }
    invariant voting_groups.size == done and every i, each in voting_groups {
      each.size() <= groups[i].size() and each.end <= positions.size
    }

    start = positions.size
    positions.append(voters(layout, proof_only(matrices), sources, group))
    voting_groups.push(Group { start, end: positions.size })
  }

  var voting = List<Complex>()
  for done, position in positions {
    // Each is a copy of a given matrix, so it's as fit for the arithmetic as those are.
    invariant are_short_matrices(voting, layout.shape, done)

    spec before = voting
    voting.extend(matrix_at(layout.shape, matrices, position))
    proof one_more_is_short(before, voting, done, layout, matrices, position)
  }

  (voting, voting_groups)
}

// The rest of this file is only for the proofs.

proof fn one_more_is_short(
  before: [Complex],
  after: [Complex],
  count: Size,
  layout: Layout,
  matrices: [Complex],
  source: Size,
) {
  spec shape = layout.shape

  require are_short_matrices(before, shape, count), are_in_range(layout, matrices)
  require source < layout.frequencies.size, after == before + entries_at(shape, matrices, source)

  claim are_short_matrices(after, shape, count + 1)

  prove every position in 0..count + 1 {
    every stream in 0..shape.streams {
      power(column_at(after, shape, position, stream)) <= most_power
    }
  } by {
    column_is_in_entries(shape, after, position, stream)
    if position < count {
      prove entries_at(shape, after, position) == entries_at(shape, before, position)
      column_is_in_entries(shape, before, position, stream)
    } else {
      column_is_in_entries(shape, matrices, source, stream)
    }
  }
}
