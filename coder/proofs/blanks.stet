// Why each blank gets its nearest measured neighbor's matrix.

part of blanks

spec fn is_last_before(layout: Layout, matrices: [Complex], end: Int, found: Size?) -> Bool {
  (if found is some(at) { at < end and is_measured(layout.shape, matrices, at) })
    and every position in 0..end {
      if is_measured(layout.shape, matrices, position) { found is some(at) and position <= at }
    }
}

spec fn is_first_from(layout: Layout, matrices: [Complex], start: Int, found: Size?) -> Bool {
  (if found is some(at) {
    start <= at < layout.frequencies.size and is_measured(layout.shape, matrices, at)
  })
    and every position in start..layout.frequencies.size {
      if is_measured(layout.shape, matrices, position) { found is some(at) and at <= position }
    }
}

internal proof fn only_measured_is_own_source(
  layout: Layout,
  matrices: [Complex],
  position: Size,
  source: Size?,
) {
  require is_source(layout, matrices, position, source)

  claim (source == position) == is_measured(layout.shape, matrices, position)

  frequencies_rise(layout)
}

internal proof fn column_is_in_entries(
  shape: Shape,
  matrices: [Complex],
  position: Size,
  stream: Size,
) {
  require (position + 1) * shape.entry_count() <= matrices.size, stream < shape.streams

  claim column_at(matrices, shape, position, stream)
    == column_at(entries_at(shape, matrices, position), shape, 0, stream)
}
