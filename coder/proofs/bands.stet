// Why a band that passes its checks is fit for the arithmetic.

part of bands

// Whether every frequency has a source, which is its own if there are no `sources`.
spec fn are_filled(sources: List<Size?>?, layout: Layout, matrices: [Complex]) -> Bool {
  if sources is some(found) {
    are_sources(found, layout, matrices) and every source in found { source is not none }
  } else {
    every position in 0..layout.frequencies.size { is_measured(layout.shape, matrices, position) }
  }
}

spec fn is_unit_column(layout: Layout, matrices: [Complex], column: Int) -> Bool {
  0 <= column
    and (column + 1) * layout.shape.antennas <= matrices.size
    and 15 << 24 <= column_power(matrices, layout.shape.antennas, column) <= 17 << 24
}

spec fn Scan.is_true_of(self, layout: Layout, matrices: [Complex]) -> Bool {
  @count * layout.shape.antennas <= matrices.size
    and @power == 16 * total_power(matrices[..@count * layout.shape.antennas])
}

// Whether the columns so far are valid, and the next isn't of unit length.
spec fn Scan.is_stop_in(self, layout: Layout, matrices: [Complex]) -> Bool {
  @is_true_of(layout, matrices)
    and (every column in 0..@count { is_valid_column(layout, matrices, column) })
    and not is_unit_column(layout, matrices, @count)
}

proof fn unit_columns_are_measured(layout: Layout, matrices: [Complex]) {
  require matrices.size == layout.entry_count()
  require every column in 0..column_count(layout) { is_unit_column(layout, matrices, column) }

  claim are_valid(layout, matrices) and are_filled(none, layout, matrices)

  streams = layout.shape.streams
  prove every column in 0..column_count(layout) {
    is_measured(layout.shape, matrices, column / streams)
  }

  prove every position in 0..layout.frequencies.size {
    is_measured(layout.shape, matrices, position)
  } by {
    index_splits(position, 0, streams)
  }
}

proof fn valid_frequencies_have_neighbors(layout: Layout, matrices: [Complex]) {
  require are_valid(layout, matrices)

  claim every position in 0..layout.frequencies.size {
    has_measured_neighbor(layout, matrices, position)
  } by {
    prove is_valid_column(layout, matrices, position * layout.shape.streams)
  }
}

proof fn valid_matrices_have_power(layout: Layout, matrices: [Complex]) {
  require are_valid(layout, matrices)

  claim total_power(matrices) > 0

  // Some frequency is measured, and its first column has some power.
  valid_frequencies_have_neighbors(layout, matrices)
  shape = layout.shape
  prove every position in 0..layout.frequencies.size {
    if is_measured(shape, matrices, position) { total_power(matrices) > 0 }
  } by {
    index_splits(position, 0, shape.streams)
    prove is_valid_column(layout, matrices, position * shape.streams)
  }
}

proof fn valid_matrices_are_fit(layout: Layout, matrices: [Complex]) {
  require are_valid(layout, matrices)

  claim are_short_matrices(matrices, layout.shape, layout.frequencies.size)
  claim total_power(matrices) > 0

  valid_matrices_have_power(layout, matrices)
  shape = layout.shape
  prove every position in 0..layout.frequencies.size {
    every stream in 0..shape.streams {
      vectors.power(column_at(matrices, shape, position, stream)) <= 17 << 24
    }
  } by {
    column = position * shape.streams + stream
    entries = matrices[column * shape.antennas..][..shape.antennas]
    prove is_valid_column(layout, matrices, column)
    powers_agree(entries, column_at(matrices, shape, position, stream), shape.antennas)
  }
}

proof fn blank_has_no_power(layout: Layout, matrices: [Complex], column: Size) {
  spec shape = layout.shape

  require matrices.size == layout.entry_count(), column < layout.frequencies.size * shape.streams

  claim (column + 1) * shape.antennas <= matrices.size
  claim is_measured(shape, matrices, column / shape.streams)
    or column_power(matrices, shape.antennas, column) == 0
}

proof fn powers_agree(entries: [Complex], numbers: [vectors.Number], count: Size) {
  require count <= entries.size,
    entries.size == numbers.size,
    every i, entry in entries { numbers[i] == entry.number() }

  claim total_power(entries[..count]) == dot_of_first(numbers, numbers, count).re

  if count > 0 { powers_agree(entries, numbers, count - 1) }
}
