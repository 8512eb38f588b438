// The matrix that a list of rotations describes, a column at a time, in arithmetic that can't
// overflow. The decoder is proved to agree with it. None of it is compiled.
//
// Entries, cosines and sines have 15 bits after the point, and so inner products have 30.

import ./vectors {
  Number, dot, dot_is_within, dot_of_first, is_rounding, parts_are_within, power, power_grows,
  replacing_moves_dot, rounding_moves_dot, sum_is_within, zero,
}

part proofs/tolerance

// Each angle is given as its cosine + i sine.
pub spec data Rotation { phase: Number, tilt: Number }

// Whether a cosine and a sine have squares that add up to 1, as nearly as the table's all do.
pub spec fn is_turn(turn: Number) -> Bool { (turn.power() - (1 << 30)).abs() <= table_error }

pub const table_error = 44_024

pub spec fn are_rotations(rotations: [Rotation]) -> Bool {
  rotations.size <= 28
    and every rotation in rotations { is_turn(rotation.phase) and is_turn(rotation.tilt) }
}

// Drops the lowest `bits` of each part, and rounds halves up.
pub spec fn rounded(x: Number, bits: Int) -> Number {
  require bits == 1 or bits == 15

  half = if bits == 1 { 1 } else { 1 << 14 }
  Number { re: (x.re + half).floor_div(2 * half), im: (x.im + half).floor_div(2 * half) }
}

pub spec fn tilted_upper(upper: Number, lower: Number, tilt: Number) -> Number {
  rounded(upper.scaled(tilt.re).minus(lower.scaled(tilt.im)), 15)
}

pub spec fn tilted_lower(upper: Number, lower: Number, tilt: Number) -> Number {
  rounded(upper.scaled(tilt.im).plus(lower.scaled(tilt.re)), 15)
}

pub spec fn phased(x: Number, phase: Number) -> Number { rounded(x.times(phase), 15) }

pub spec fn tilted(column: [Number], pivot: Int, row: Int, tilt: Number) -> [Number] {
  claim result.size == column.size

  if not (0 <= pivot < row < column.size) { return column }
  column
    .with_item_at(pivot, tilted_upper(column[pivot], column[row], tilt))
    .with_item_at(row, tilted_lower(column[pivot], column[row], tilt))
}

pub spec fn with_phase(column: [Number], row: Int, phase: Number) -> [Number] {
  claim result.size == column.size

  if 0 <= row < column.size { column.with_item_at(row, phased(column[row], phase)) } else { column }
}

pub spec fn rotated_column(column: [Number], pivot: Int, row: Int, rotation: Rotation) -> [Number] {
  claim result.size == column.size

  with_phase(tilted(column, pivot, row, rotation.tilt), row, rotation.phase)
}

pub spec fn unit_column(antennas: Size, stream: Int) -> [Number] {
  claim result.size == antennas

  range_list(0, antennas).map(i => Number { re: if i == stream { 1 << 15 } else { 0 }, im: 0 })
}

// A column of the identity matrix, after `rotations` have been applied from the last to the first.
// The first is for the rows `pivot` and `row`, and the others for the pairs of rows that follow.
pub spec fn built_column(
  antennas: Size,
  stream: Int,
  rotations: [Rotation],
  pivot: Int,
  row: Int,
) -> [Number] {
  claim result.size == antennas

  if rotations.size == 0 { return unit_column(antennas, stream) }
  rest = if row + 1 < antennas {
    built_column(antennas, stream, rotations[1..], pivot, row + 1)
  } else {
    built_column(antennas, stream, rotations[1..], pivot + 1, pivot + 2)
  }

  rotated_column(rest, pivot, row, rotations[0])
}

// The column that a decoder returns, which has 14 bits after the point.
pub spec fn decoded_column(antennas: Size, stream: Int, rotations: [Rotation]) -> [Number] {
  claim result.size == antennas

  built_column(antennas, stream, rotations, 0, 1).map(x => rounded(x, 1))
}

// The inner product of two columns of the identity matrix.
pub spec fn ideal_dot(a: Int, b: Int, bits: Int) -> Number {
  require 0 <= bits

  Number { re: if a == b { 1 << bits } else { 0 }, im: 0 }
}
