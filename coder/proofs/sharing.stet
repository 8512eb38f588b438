// Why a batch holds its groups' own matrices.

part of sharing

proof fn one_more_is_short(
  before: [Complex],
  after: [Complex],
  count: Size,
  layout: Layout,
  matrices: [Complex],
  source: Size,
) {
  spec shape = layout.shape

  require are_short_matrices(before, shape, count), are_in_range(layout, matrices)
  require source < layout.frequencies.size, after == before + entries_at(shape, matrices, source)

  claim are_short_matrices(after, shape, count + 1)

  prove every position in 0..count + 1 {
    every stream in 0..shape.streams {
      power(column_at(after, shape, position, stream)) <= most_power
    }
  } by {
    column_is_in_entries(shape, after, position, stream)
    if position < count {
      prove entries_at(shape, after, position) == entries_at(shape, before, position)
      column_is_in_entries(shape, before, position, stream)
    } else {
      column_is_in_entries(shape, matrices, source, stream)
    }
  }
}
