// Fills in the matrices of frequencies that weren't measured.

import ./layout { Layout, Shape }
import ./matrices { Complex }
import ./setting { Grouping }

// A copy of the matrices with their blanks filled, which is only made if there are any.
internal type Filling = no_blanks | filled(List<Complex>)

// Only neighbors may share a matrix, so a blank is filled from less than this far away.
const reach = Grouping.by_64.width

// A blank that has no measured neighbor stays blank.
internal fn fill_blanks(layout: Layout, matrices: [Complex]) -> Filling {
  require matrices.size == layout.entry_count()

  (shape, count) = (layout.shape, layout.frequencies.size)
  if every position in 0..count { not is_blank(shape, matrices, position) } { return :no_blanks }

  var filled = List<Complex>()
  for position, source in find_sources(layout, matrices) {
    filled.extend(matrix_at(shape, matrices, source else position))
  }

  :filled(filled)
}

// For each frequency, the position of the nearest measured one that's within reach. That's its own,
// unless it's a blank.
fn find_sources(layout: Layout, matrices: [Complex]) -> List<Size?> {
  require matrices.size == layout.entry_count()

  var sources = List<Size?>(), below: Size? = none, above = next_measured(layout, matrices, 0)
  for position in 0..layout.frequencies.size {
    if above == position {
      (below, above) = (above, next_measured(layout, matrices, position + 1))
    }

    (down, up) = (distance(layout, position, below), distance(layout, position, above))
    sources.push(if min(down, up) >= reach { none } else if down <= up { below } else { above })
  }

  sources
}

// The first measured position from `start` on.
fn next_measured(layout: Layout, matrices: [Complex], start: Size) -> Size? {
  require matrices.size == layout.entry_count()

  for position in start..layout.frequencies.size {
    if not is_blank(layout.shape, matrices, position) { return position }
  }

  none
}

// How far apart two frequencies' numbers are. One that isn't there is out of reach.
fn distance(layout: Layout, position: Size, other: Size?) -> Int {
  at = other else return reach
  (Int(layout.frequencies[at]) - layout.frequencies[position]).abs()
}

// Whether the matrix at this position is a blank that has been filled.
internal fn was_filled(
  shape: Shape,
  matrices: [Complex],
  filling: Filling,
  position: Size,
) -> Bool {
  filling is :filled(filled)
    and is_blank(shape, matrices, position)
    and not is_blank(shape, filled, position)
}

fn is_blank(shape: Shape, matrices: [Complex], position: Size) -> Bool {
  matrix_at(shape, matrices, position).all(entry => entry == Complex {})
}

fn matrix_at(shape: Shape, matrices: [Complex], position: Size) -> [Complex] {
  require (position + 1) * shape.entry_count() <= matrices.size

  matrices[position * shape.entry_count()..][..shape.entry_count()]
}
