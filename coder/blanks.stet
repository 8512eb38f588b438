// Fills in the matrices of frequencies that weren't measured.

import ./layout { Layout, Shape, frequencies_rise }
import ./matrices { Complex, direction }
import ./setting { Grouping }
import ./sharing { are_in_range }
import ./vectors

part proofs/blanks

// A copy of the matrices with their blanks filled, which is only made if there are any.
internal type Filling = no_blanks | filled(List<Complex>)

// Only neighbors may share a matrix, so a blank is filled from less than this far away.
const reach = Grouping.by_64.width

// A blank that has no measured neighbor stays blank.
internal fn fill_blanks(layout: Layout, matrices: [Complex]) -> Filling {
  require matrices.size == layout.entry_count()

  claim (result is :no_blanks) == every position in 0..layout.frequencies.size {
    is_measured(layout.shape, matrices, position)
  }

  claim if result is :filled(filled) {
    are_filled(filled, layout, matrices, layout.frequencies.size)
  }

  // No measurement is replaced by a guess.
  claim if result is :filled(filled) {
    every position in 0..layout.frequencies.size {
      if is_measured(layout.shape, matrices, position) {
        entries_at(layout.shape, filled, position) == entries_at(layout.shape, matrices, position)
      }
    }
  }

  (shape, count) = (layout.shape, layout.frequencies.size)
  if every position in 0..count { not is_blank(shape, matrices, position) } { return :no_blanks }

  var filled = List<Complex>()
  for position, source in find_sources(layout, matrices) {
    // Each matrix is copied from the given ones, so a guess never fills another blank.
    invariant are_filled(filled, layout, matrices, position)

    spec before = filled
    filled.extend(matrix_at(shape, matrices, source else position))
    proof one_more_is_filled(before, filled, layout, matrices, position, source)
  }

  proof frequencies_rise(layout)
  :filled(filled)
}

// For each frequency, the position of the nearest measured one that's within reach. That's its own,
// unless it's a blank.
fn find_sources(layout: Layout, matrices: [Complex]) -> List<Size?> {
  require matrices.size == layout.entry_count()

  claim result.size == layout.frequencies.size
  claim every position, source in result { is_source(layout, matrices, position, source) }

  var sources = List<Size?>(), below: Size? = none, above = next_measured(layout, matrices, 0)
  for position in 0..layout.frequencies.size {
    invariant sources.size == position
      and every i, source in sources { is_source(layout, matrices, i, source) }
    invariant is_last_before(layout, matrices, position, below)
      and is_first_from(layout, matrices, position, above)

    if above == position {
      (below, above) = (above, next_measured(layout, matrices, position + 1))
    }

    proof frequencies_rise(layout)
    (down, up) = (distance(layout, position, below), distance(layout, position, above))
    sources.push(if min(down, up) >= reach { none } else if down <= up { below } else { above })
  }

  sources
}

// The first measured position from `start` on.
fn next_measured(layout: Layout, matrices: [Complex], start: Size) -> Size? {
  require matrices.size == layout.entry_count()

  claim is_first_from(layout, matrices, start, result)

  for position in start..layout.frequencies.size {
    if not is_blank(layout.shape, matrices, position) { return position }
  }

  none
}

// How far apart two frequencies' numbers are. One that isn't there is out of reach.
fn distance(layout: Layout, position: Size, other: Size?) -> Int {
  require position < layout.frequencies.size
  proved require if other is some(at) { at < layout.frequencies.size }

  at = other else return reach
  (Int(layout.frequencies[at]) - layout.frequencies[position]).abs()
}

// Whether the matrix at this position is a blank that has been filled.
internal fn was_filled(
  layout: Layout,
  matrices: [Complex],
  filling: Filling,
  position: Size,
) -> Bool {
  require position < layout.frequencies.size
  proved require filling.is_for(layout, matrices)

  claim result
    == (not is_measured(layout.shape, matrices, position)
      and has_measured_neighbor(layout, matrices, position))

  shape = layout.shape
  filling is :filled(filled)
    and is_blank(shape, matrices, position)
    and not is_blank(shape, filled, position)
}

internal fn is_blank(shape: Shape, matrices: [Complex], position: Size) -> Bool {
  require (position + 1) * shape.entry_count() <= matrices.size

  claim result == not is_measured(shape, matrices, position)

  matrix_at(shape, matrices, position).all(entry => entry == Complex {})
}

fn matrix_at(shape: Shape, matrices: [Complex], position: Size) -> [Complex] {
  require (position + 1) * shape.entry_count() <= matrices.size

  matrices[position * shape.entry_count()..][..shape.entry_count()]
}

// The rest of this file is only for claims.

internal spec fn entries_at(shape: Shape, matrices: [Complex], position: Int) -> [Complex] {
  (first, size) = (position * shape.entry_count(), shape.entry_count())
  if position < 0 or first + size > matrices.size { [] } else { matrices[first..first + size] }
}

pub spec fn is_measured(shape: Shape, matrices: [Complex], position: Int) -> Bool {
  any entry in entries_at(shape, matrices, position) { entry.re != 0 or entry.im != 0 }
}

spec fn gap(layout: Layout, a: Size, b: Size) -> Int {
  require a < layout.frequencies.size, b < layout.frequencies.size

  (Int(layout.frequencies[a]) - layout.frequencies[b]).abs()
}

internal spec fn has_measured_neighbor(layout: Layout, matrices: [Complex], position: Int) -> Bool {
  0 <= position < layout.frequencies.size and any other in 0..layout.frequencies.size {
    is_measured(layout.shape, matrices, other) and gap(layout, position, other) < 64
  }
}

// Whether `source` is the nearest measured neighbor, and the lower of two, or none if there's none.
spec fn is_source(layout: Layout, matrices: [Complex], position: Int, source: Size?) -> Bool {
  count = layout.frequencies.size
  0 <= position < count
    and if source is some(nearest) {
      nearest < count
        and is_measured(layout.shape, matrices, nearest)
        and gap(layout, position, nearest) < 64
        and every other in 0..count {
          if is_measured(layout.shape, matrices, other) {
            gap(layout, position, nearest) < gap(layout, position, other)
              or (gap(layout, position, nearest) == gap(layout, position, other)
                and layout.frequencies[nearest] <= layout.frequencies[other])
          }
        }
    } else {
      not has_measured_neighbor(layout, matrices, position)
    }
}

// Whether each of the first `count` frequencies has its source's matrix, or its own if it has none.
spec fn are_filled(filled: [Complex], layout: Layout, matrices: [Complex], count: Int) -> Bool {
  filled.size == count * layout.shape.entry_count() and every position in 0..count {
    any source: Size? {
      is_source(layout, matrices, position, source)
        and entries_at(layout.shape, filled, position)
          == entries_at(layout.shape, matrices, if source is some(at) { at } else { position })
    }
  }
}
