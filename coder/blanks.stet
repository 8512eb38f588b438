// Finds the measured matrix that fills each blank, which is a frequency that wasn't measured.

import ./layout { Layout, Shape, frequencies_rise }
import ./matrices { Complex, column_at }
import ./setting { Grouping }

part proofs/blanks

// Only neighbors may share a matrix, so a blank is filled from less than this far away.
const too_far = Grouping.by_64.width

// For each frequency, the position of the nearest measured one, if that's a neighbor. That's its
// own, unless it's a blank. A blank that has no measured neighbor gets none.
internal fn find_sources(layout: Layout, matrices: [Complex]) -> List<Size?> {
  require matrices.size == layout.entry_count()

  claim are_sources(result, layout, matrices)

  var sources = List<Size?>(), below: Size? = none, above = next_measured(layout, matrices, 0)
  for position in 0..layout.frequencies.size {
    invariant sources.size == position
      and every i, source in sources { is_source(layout, matrices, i, source) }
    invariant is_last_before(layout, matrices, position, below)
      and is_first_from(layout, matrices, position, above)

    if above == position {
      (below, above) = (above, next_measured(layout, matrices, position + 1))
    }

    proof frequencies_rise(layout)
    (down, up) = (distance(layout, position, below), distance(layout, position, above))
    sources.push(if min(down, up) >= too_far { none } else if down <= up { below } else { above })
  }

  sources
}

// The first measured position from `start` on.
fn next_measured(layout: Layout, matrices: [Complex], start: Size) -> Size? {
  require matrices.size == layout.entry_count()

  claim is_first_from(layout, matrices, start, result)

  for position in start..layout.frequencies.size {
    if not is_blank(layout.shape, matrices, position) { return position }
  }

  none
}

// How far apart two frequencies' numbers are. One that isn't there is too far.
fn distance(layout: Layout, position: Size, other: Size?) -> Int {
  require position < layout.frequencies.size
  proved require if other is some(at) { at < layout.frequencies.size }

  at = other else return too_far
  (Int(layout.frequencies[at]) - layout.frequencies[position]).abs()
}

internal fn is_blank(shape: Shape, matrices: [Complex], position: Size) -> Bool {
  require (position + 1) * shape.entry_count() <= matrices.size

  claim result == not is_measured(shape, matrices, position)

  matrix_at(shape, matrices, position).all(entry => entry == Complex {})
}

internal fn matrix_at(shape: Shape, matrices: [Complex], position: Size) -> [Complex] {
  require (position + 1) * shape.entry_count() <= matrices.size

  matrices[position * shape.entry_count()..][..shape.entry_count()]
}

// The rest of this file is only for claims.

internal spec fn entries_at(shape: Shape, matrices: [Complex], position: Int) -> [Complex] {
  (first, size) = (position * shape.entry_count(), shape.entry_count())
  if position < 0 or first + size > matrices.size { [] } else { matrices[first..first + size] }
}

pub spec fn is_measured(shape: Shape, matrices: [Complex], position: Int) -> Bool {
  any entry in entries_at(shape, matrices, position) { entry.re != 0 or entry.im != 0 }
}

internal spec fn gap(layout: Layout, a: Size, b: Size) -> Int {
  require a < layout.frequencies.size, b < layout.frequencies.size

  (Int(layout.frequencies[a]) - layout.frequencies[b]).abs()
}

internal spec fn has_measured_neighbor(layout: Layout, matrices: [Complex], position: Int) -> Bool {
  0 <= position < layout.frequencies.size and any other in 0..layout.frequencies.size {
    is_measured(layout.shape, matrices, other) and gap(layout, position, other) < 64
  }
}

// Whether `source` is the nearest measured neighbor, and the lower of two, or none if there's none.
internal spec fn is_source(
  layout: Layout,
  matrices: [Complex],
  position: Int,
  source: Size?,
) -> Bool {
  count = layout.frequencies.size
  0 <= position < count
    and if source is some(nearest) {
      nearest < count
        and is_measured(layout.shape, matrices, nearest)
        and gap(layout, position, nearest) < 64
        and every other in 0..count {
          if is_measured(layout.shape, matrices, other) {
            gap(layout, position, nearest) < gap(layout, position, other)
              or (gap(layout, position, nearest) == gap(layout, position, other)
                and layout.frequencies[nearest] <= layout.frequencies[other])
          }
        }
    } else {
      not has_measured_neighbor(layout, matrices, position)
    }
}

internal spec fn are_sources(sources: [Size?], layout: Layout, matrices: [Complex]) -> Bool {
  sources.size == layout.frequencies.size
    and every position, source in sources { is_source(layout, matrices, position, source) }
}
