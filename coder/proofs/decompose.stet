// Why the columns stay short enough to turn and measure, as a matrix is taken apart.

part of rotations

// The longest that a column gets.
const longest_grown = 54_000

// Whether the columns are as short as they must be after `count` rotations have been undone.
spec fn have_grown_by(matrix: [Complexes], shape: Shape, count: Int) -> Bool {
  count <= 56 and every stream in 0..shape.streams {
    every k in 0..lanes {
      power(column_in(matrix, shape, stream, k))
        <= longest_mean * longest_mean + 3 * most_added * count
    }
  }
}

spec fn are_near_turns(found: Turns) -> Bool {
  every k in 0..lanes { is_near_turn(found.lane(k)) }
}

// Whether `length` is at most a little more than that of a column's first `count` entries.
spec fn is_gathered(length: Int, column: [Number], count: Int) -> Bool {
  length * length <= vectors.dot_of_first(column, column, count).re + 2 * most_added * count
}

proof fn pivot_entries_fit(matrix: [Complexes], shape: Shape, pivot: Size, row: Size) {
  require matrix.size == shape.entry_count(), pivot < shape.streams, row < shape.antennas
  require has_columns_within(matrix, shape, longest_grown)

  spec entry = matrix[pivot * shape.antennas + row]
  claim every k in 0..lanes {
    column = column_in(matrix, shape, pivot, k)
    before = vectors.dot_of_first(column, column, row).re
    before >= 0
      and vectors.dot_of_first(column, column, row + 1).re == before + entry.lane(k).power()
      and before + entry.lane(k).power() <= longest_grown * longest_grown
  } by {
    entries = column_in(matrix, shape, pivot, k)
    power_grows(entries, row)
    vectors.partial_power_is_smaller(entries, row + 1, shape.antennas)
  }
}

proof fn replacing_pair_moves_power(
  column: [Number],
  pivot: Size,
  row: Size,
  upper: Number,
  lower: Number,
) {
  require pivot < row < column.size

  claim power(column.with_item_at(pivot, upper).with_item_at(row, lower))
    == power(column) + upper.power() + lower.power() - column[pivot].power() - column[row].power()

  halfway = column.with_item_at(pivot, upper)
  vectors.replacing_moves_dot(column, column, pivot, upper, upper, column.size)
  vectors.replacing_moves_dot(halfway, halfway, row, lower, lower, column.size)
}

proof fn undoing_adds_little(upper: Number, lower: Number, phase: Number, tilt: Number) {
  require upper.power() + lower.power() <= longest_grown * longest_grown,
    is_near_turn(phase),
    is_near_turn(tilt)

  spec swapped = Number { re: lower.im, im: lower.re }
  spec turned = phased(swapped, phase)
  spec reals = Number { re: turned.im, im: upper.re }
  spec imaginaries = Number { re: turned.re, im: upper.im }
  claim swapped.is_within(longest_point)
    and reals.is_within(longest_point)
    and imaginaries.is_within(longest_point)
  claim phased(reals, tilt).power() + phased(imaginaries, tilt).power()
    <= upper.power() + lower.power() + 3 * most_added

  fixed_point.turn_adds_little(swapped, phase)
}
