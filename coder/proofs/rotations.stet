// Why `rebuild` agrees with the model, and none of its products wraps.

part of rotations

spec fn are_turns(found: Turns) -> Bool {
  every k in 0..lanes { is_turn(found.lane(k)) }
}

// Whether no column is longer than `most`.
internal spec fn has_columns_within(matrix: [Complexes], shape: Shape, most: Int) -> Bool {
  every stream in 0..shape.streams {
    every k in 0..lanes { power(column_in(matrix, shape, stream, k)) <= most * most }
  }
}

spec fn are_pairs_within(upper: Complexes, lower: Complexes, most: Int) -> Bool {
  every k in 0..lanes { upper.lane(k).power() + lower.lane(k).power() <= most * most }
}

// Whether the matrices are what the model builds from the rotations for `pivot` and `row` onward.
spec fn is_built_from(
  matrix: [Complexes],
  shape: Shape,
  rest: [Rotations],
  precision: Precision,
  pivot: Int,
  row: Int,
) -> Bool {
  every stream in 0..shape.streams {
    every k in 0..lanes {
      column_in(matrix, shape, stream, k)
        == built_onward(shape.antennas, stream, rotations_in(rest, precision, k), pivot, row)
    }
  }
}

spec fn built_onward(
  antennas: Size,
  stream: Int,
  rest: [Rotation],
  pivot: Int,
  row: Int,
) -> [Number] {
  if row < antennas {
    built_column(antennas, stream, rest, pivot, row)
  } else {
    built_column(antennas, stream, rest, pivot + 1, pivot + 2)
  }
}

// Whether the columns `pivot..end` have been rotated, and the others left alone.
spec fn are_rotated(
  before: [Complexes],
  after: [Complexes],
  shape: Shape,
  pivot: Int,
  row: Int,
  phase: Turns,
  tilt: Turns,
  end: Int,
) -> Bool {
  every stream in 0..shape.streams {
    every k in 0..lanes {
      column_in(after, shape, stream, k)
        == if pivot <= stream < end {
          rotated_column(column_in(before, shape, stream, k), pivot, row, Rotation {
            phase: phase.lane(k),
            tilt: tilt.lane(k),
          })
        } else {
          column_in(before, shape, stream, k)
        }
    }
  }
}

proof fn write_changes_one_column(
  before: [Complexes],
  after: [Complexes],
  shape: Shape,
  stream: Int,
  row: Int,
) {
  require before.size == shape.entry_count(), 0 <= stream < shape.streams, 0 <= row < shape.antennas
  require after.size == before.size,
    every i in 0..before.size { i == stream * shape.antennas + row or after[i] == before[i] }

  claim every s in 0..shape.streams {
    every k in 0..lanes {
      column_in(after, shape, s, k)
        == if s == stream {
          column_in(before, shape, s, k)
            .with_item_at(row, after[stream * shape.antennas + row].lane(k))
        } else {
          column_in(before, shape, s, k)
        }
    }
  }
}

proof fn pairs_are_within(
  matrix: [Complexes],
  shape: Shape,
  stream: Int,
  pivot: Int,
  row: Int,
  most: Int,
) {
  require matrix.size == shape.entry_count(),
    0 <= stream < shape.streams,
    0 <= pivot < row < shape.antennas
  require every k in 0..lanes { power(column_in(matrix, shape, stream, k)) <= most * most }

  claim are_pairs_within(
    matrix[stream * shape.antennas + pivot],
    matrix[stream * shape.antennas + row],
    most,
  )

  (upper, lower) = (matrix[stream * shape.antennas + pivot], matrix[stream * shape.antennas + row])
  prove every k in 0..lanes { upper.lane(k).power() + lower.lane(k).power() <= most * most } by {
    column = column_in(matrix, shape, stream, k)
    power_grows(column, shape.antennas)
    prove column[pivot] == upper.lane(k) and column[row] == lower.lane(k)
  }
}

proof fn tilt_can_be_turned(upper: Number, lower: Number, tilt: Number) {
  require upper.power() + lower.power() <= longest * longest, is_turn(tilt)

  claim tilted_lower(upper, lower, tilt).is_within(longest_point)

  (re, im) = (Number { re: upper.re, im: lower.re }, Number { re: upper.im, im: lower.im })
  product_is_within(re, tilt, longest, 32_769)
  product_is_within(im, tilt, longest, 32_769)
  parts_are_within(re.times(tilt), longest * 32_769)
  prove tilted_lower(upper, lower, tilt).has_parts_within(longest + 2)
}

internal proof fn lane_has_rotations(rotations: [Rotations], precision: Precision, k: Lane) {
  require rotations.size <= 28

  claim are_rotations(rotations_in(rotations, precision, k))
}

proof fn built_matrix_is_short(
  matrix: [Complexes],
  shape: Shape,
  rest: [Rotations],
  precision: Precision,
  pivot: Int,
  row: Int,
) {
  require rest.size <= 28, is_built_from(matrix, shape, rest, precision, pivot, row)

  claim has_columns_within(matrix, shape, longest)

  prove every stream in 0..shape.streams {
    every k in 0..lanes {
      power(column_in(matrix, shape, stream, k)) <= longest * longest
    }
  } by {
    built_column_is_short(shape.antennas, stream, rotations_in(rest, precision, k), pivot, row)
  }
}

proof fn one_more_is_built(
  before: [Complexes],
  after: [Complexes],
  shape: Shape,
  rest: [Rotations],
  precision: Precision,
  pivot: Int,
  row: Int,
  phase: Turns,
  tilt: Turns,
) {
  require rest.size > 0, 0 <= pivot < row < shape.antennas
  require is_built_from(before, shape, rest[1..], precision, pivot, row + 1)
  require are_rotated(before, after, shape, pivot, row, phase, tilt, shape.streams)
  require every k in 0..lanes {
    phase.lane(k) == named_turn(code_of(rest[0].phase[k], precision), precision)
      and tilt.lane(k) == named_turn(code_of(rest[0].tilt[k], precision), precision)
  }

  claim is_built_from(after, shape, rest, precision, pivot, row)

  prove every stream in 0..shape.streams {
    every k in 0..lanes {
      column_in(after, shape, stream, k)
        == built_column(shape.antennas, stream, rotations_in(rest, precision, k), pivot, row)
    }
  } by {
    all = rotations_in(rest, precision, k)
    prove all[1..] == rotations_in(rest[1..], precision, k)
    prove all[0] == Rotation { phase: phase.lane(k), tilt: tilt.lane(k) }
    if stream < pivot {
      earlier_column_is_untouched(shape.antennas, stream, all, pivot, row)
    }
  }
}

proof fn earlier_column_is_untouched(
  antennas: Size,
  stream: Int,
  rotations: [Rotation],
  pivot: Int,
  row: Int,
) {
  require stream < pivot < row
  decreases rotations.size

  claim built_column(antennas, stream, rotations, pivot, row) == unit_column(antennas, stream)

  if rotations.size > 0 {
    earlier_column_is_untouched(antennas, stream, rotations[1..], pivot, row + 1)
    earlier_column_is_untouched(antennas, stream, rotations[1..], pivot + 1, pivot + 2)
  }
}
