// Why each blank gets its nearest measured neighbor's matrix, which is as good an input as any.

part of blanks

// To a proof, this is none if the call doesn't return.
fn made_filling(layout: Layout, matrices: [Complex]) -> Filling? {
  require matrices.size == layout.entry_count()

  fill_blanks(layout, matrices)
}

internal spec fn Filling.is_for(self, layout: Layout, matrices: [Complex]) -> Bool {
  matrices.size == layout.entry_count() and made_filling(layout, matrices) == self
}

spec fn is_last_before(layout: Layout, matrices: [Complex], end: Int, found: Size?) -> Bool {
  (if found is some(at) { at < end and is_measured(layout.shape, matrices, at) })
    and every position in 0..end {
      if is_measured(layout.shape, matrices, position) { found is some(at) and position <= at }
    }
}

spec fn is_first_from(layout: Layout, matrices: [Complex], start: Int, found: Size?) -> Bool {
  (if found is some(at) {
    start <= at < layout.frequencies.size and is_measured(layout.shape, matrices, at)
  })
    and every position in start..layout.frequencies.size {
      if is_measured(layout.shape, matrices, position) { found is some(at) and at <= position }
    }
}

proof fn one_more_is_filled(
  before: [Complex],
  after: [Complex],
  layout: Layout,
  matrices: [Complex],
  position: Size,
  source: Size?,
) {
  require matrices.size == layout.entry_count(), is_source(layout, matrices, position, source)
  require are_filled(before, layout, matrices, position)
  require after == before + entries_at(layout.shape, matrices, source else position)

  claim are_filled(after, layout, matrices, position + 1)

  shape = layout.shape
  prove every i in 0..position { entries_at(shape, after, i) == entries_at(shape, before, i) }
}

internal proof fn filling_is_in_range(layout: Layout, matrices: [Complex], filling: Filling) {
  require are_in_range(layout, matrices), filling.is_for(layout, matrices)

  claim if filling is :filled(filled) { are_in_range(layout, filled) }

  if filling is :filled(filled) {
    prove every position in 0..layout.frequencies.size {
      every stream in 0..layout.shape.streams {
        vectors.power(direction(filled, layout.shape, position, stream)) <= sharing.most_power
      }
    } by {
      prove every source in 0..layout.frequencies.size {
        if entries_at(layout.shape, filled, position)
            == entries_at(layout.shape, matrices, source) {
          direction(filled, layout.shape, position, stream)
            == direction(matrices, layout.shape, source, stream)
        }
      } by {
        direction_is_in_entries(layout.shape, filled, position, stream)
      }
    }
  }
}

internal proof fn direction_is_in_entries(
  shape: Shape,
  matrices: [Complex],
  position: Size,
  stream: Size,
) {
  require (position + 1) * shape.entry_count() <= matrices.size, stream < shape.streams

  claim direction(matrices, shape, position, stream)
    == direction(entries_at(shape, matrices, position), shape, 0, stream)
}
