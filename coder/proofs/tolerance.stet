// Why the model's columns are nearly perpendicular and of unit length.
//
// Rounding an angle leaves a rotation a rotation, so only the arithmetic can spoil the result. Each
// of at most 28 rotations moves an inner product by less than 0.00019, and dropping the last bit
// moves it by 0.00025 more. That's 0.0055 in all.

part of model

// No column ever gets longer than this, which is 1.003.
pub const longest = 32_870

// How far a tilt and a phase can move an inner product: by the table's error, and by rounding four
// parts of each column, or two.
const tilt_drift = 110_050
const phase_drift = 90_790

// The inner product of two decoded columns is within 0.006 of what it should be.
pub proof fn decoded_columns_are_orthonormal(
  antennas: Size,
  a: Int,
  b: Int,
  rotations: [Rotation],
) {
  require antennas <= 8, 0 <= a < antennas, 0 <= b < antennas, are_rotations(rotations)

  claim dot(decoded_column(antennas, a, rotations), decoded_column(antennas, b, rotations))
    .minus(ideal_dot(a, b, 28))
    .is_within(6 * (1 << 28) / 1000)

  (x, y) = (built_column(antennas, a, rotations, 0, 1), built_column(antennas, b, rotations, 0, 1))
  (v, w) = (decoded_column(antennas, a, rotations), decoded_column(antennas, b, rotations))
  built_column_is_short(antennas, a, rotations, 0, 1)
  built_columns_drift(antennas, a, b, rotations, 0, 1)
  rounding_moves_dot(x, y, v, w, 2, longest, 4)
  drift = rotations.size * (tilt_drift + phase_drift)
  errors_add_up(ideal_dot(a, b, 30), dot(x, y), dot(v, w).scaled(4), drift, 8 * longest + 16)
  widen(
    dot(v, w).scaled(4).minus(ideal_dot(a, b, 30)),
    drift + 8 * longest + 16,
    4 * (6 * (1 << 28) / 1000),
  )
}

pub proof fn decoded_column_is_short(antennas: Size, stream: Int, rotations: [Rotation]) {
  require antennas <= 8, 0 <= stream < antennas, are_rotations(rotations)

  claim power(decoded_column(antennas, stream, rotations)) <= 17 << 24

  decoded_columns_are_orthonormal(antennas, stream, stream, rotations)
}

pub proof fn built_column_is_short(
  antennas: Size,
  stream: Int,
  rotations: [Rotation],
  pivot: Int,
  row: Int,
) {
  require 0 <= stream < antennas, are_rotations(rotations)

  claim power(built_column(antennas, stream, rotations, pivot, row)) <= longest * longest

  built_columns_drift(antennas, stream, stream, rotations, pivot, row)
}

proof fn built_columns_drift(
  antennas: Size,
  a: Int,
  b: Int,
  rotations: [Rotation],
  pivot: Int,
  row: Int,
) {
  require 0 <= a < antennas, 0 <= b < antennas, are_rotations(rotations)
  decreases rotations.size

  claim dot(
    built_column(antennas, a, rotations, pivot, row),
    built_column(antennas, b, rotations, pivot, row),
  )
    .minus(ideal_dot(a, b, 30))
    .is_within(rotations.size * (tilt_drift + phase_drift))

  if rotations.size == 0 {
    unit_columns_are_orthonormal(antennas, a, b, antennas)
  } else {
    (rest, drift) = (rotations[1..], (rotations.size - 1) * (tilt_drift + phase_drift))
    (p, r) = if row + 1 < antennas { (pivot, row + 1) } else { (pivot + 1, pivot + 2) }
    (x, y) = (built_column(antennas, a, rest, p, r), built_column(antennas, b, rest, p, r))
    built_columns_drift(antennas, a, a, rest, p, r)
    built_columns_drift(antennas, b, b, rest, p, r)
    built_columns_drift(antennas, a, b, rest, p, r)
    parts_are_within(dot(x, x).minus(ideal_dot(a, a, 30)), drift)
    parts_are_within(dot(y, y).minus(ideal_dot(b, b, 30)), drift)
    rotation_drifts(x, y, pivot, row, rotations[0])
    moved =
      dot(rotated_column(x, pivot, row, rotations[0]), rotated_column(y, pivot, row, rotations[0]))
    errors_add_up(ideal_dot(a, b, 30), dot(x, y), moved, drift, tilt_drift + phase_drift)
  }
}

proof fn unit_columns_are_orthonormal(antennas: Size, a: Int, b: Int, count: Int) {
  require 0 <= count <= antennas, 0 <= a

  claim dot_of_first(unit_column(antennas, a), unit_column(antennas, b), count)
    == if a < count { ideal_dot(a, b, 30) } else { zero() }

  if count > 0 { unit_columns_are_orthonormal(antennas, a, b, count - 1) }
}

proof fn rotation_drifts(x: [Number], y: [Number], pivot: Int, row: Int, rotation: Rotation) {
  require x.size == y.size, is_turn(rotation.phase), is_turn(rotation.tilt)
  require max(power(x), power(y)) + tilt_drift <= longest * longest

  claim dot(rotated_column(x, pivot, row, rotation), rotated_column(y, pivot, row, rotation))
    .minus(dot(x, y))
    .is_within(tilt_drift + phase_drift)

  (u, v) = (tilted(x, pivot, row, rotation.tilt), tilted(y, pivot, row, rotation.tilt))
  tilt_drifts(x, x, pivot, row, rotation.tilt)
  tilt_drifts(y, y, pivot, row, rotation.tilt)
  tilt_drifts(x, y, pivot, row, rotation.tilt)
  parts_are_within(dot(u, u).minus(dot(x, x)), tilt_drift)
  parts_are_within(dot(v, v).minus(dot(y, y)), tilt_drift)
  phase_drifts(u, v, row, rotation.phase)
  moved = dot(with_phase(u, row, rotation.phase), with_phase(v, row, rotation.phase))
  errors_add_up(dot(x, y), dot(u, v), moved, tilt_drift, phase_drift)
}

proof fn tilt_drifts(x: [Number], y: [Number], pivot: Int, row: Int, tilt: Number) {
  require x.size == y.size, is_turn(tilt), max(power(x), power(y)) <= longest * longest

  claim dot(tilted(x, pivot, row, tilt), tilted(y, pivot, row, tilt))
    .minus(dot(x, y))
    .is_within(tilt_drift)

  if 0 <= pivot < row < x.size {
    power_grows(x, x.size)
    power_grows(y, y.size)
    (a, b) = (pair(x[pivot], x[row]), pair(y[pivot], y[row]))
    (c, d) = (exact_tilt(x[pivot], x[row], tilt), exact_tilt(y[pivot], y[row], tilt))
    e = pair(tilted_upper(x[pivot], x[row], tilt), tilted_lower(x[pivot], x[row], tilt))
    f = pair(tilted_upper(y[pivot], y[row], tilt), tilted_lower(y[pivot], y[row], tilt))
    tilt_scales_dot(x[pivot], x[row], x[pivot], x[row], tilt)
    tilt_scales_dot(y[pivot], y[row], y[pivot], y[row], tilt)
    tilt_scales_dot(x[pivot], x[row], y[pivot], y[row], tilt)
    dot_of_pairs(a, a)
    dot_of_pairs(b, b)
    dot_of_pairs(a, b)
    dot_of_pairs(e, f)
    turn_drifts(a, b, c, d, e, f, tilt.power(), 32_768, tilt_drift)
    replacing_moves_dot(x, y, pivot, e[0], f[0], x.size)
    replacing_moves_dot(
      x.with_item_at(pivot, e[0]),
      y.with_item_at(pivot, f[0]),
      row,
      e[1],
      f[1],
      x.size,
    )
  }
}

spec fn pair(upper: Number, lower: Number) -> [Number] { [upper, lower] }

spec fn exact_tilt(upper: Number, lower: Number, tilt: Number) -> [Number] {
  pair(
    upper.scaled(tilt.re).minus(lower.scaled(tilt.im)),
    upper.scaled(tilt.im).plus(lower.scaled(tilt.re)),
  )
}

proof fn dot_of_pairs(a: [Number], b: [Number]) {
  require a.size == 2, b.size == 2

  claim dot(a, b) == a[0].overlap(b[0]).plus(a[1].overlap(b[1]))
}

proof fn tilt_scales_dot(a: Number, b: Number, c: Number, d: Number, tilt: Number) {
  claim dot(exact_tilt(a, b, tilt), exact_tilt(c, d, tilt))
    == dot(pair(a, b), pair(c, d)).scaled(tilt.power())

  dot_of_pairs(exact_tilt(a, b, tilt), exact_tilt(c, d, tilt))
  dot_of_pairs(pair(a, b), pair(c, d))
}

proof fn phase_drifts(x: [Number], y: [Number], row: Int, phase: Number) {
  require x.size == y.size, is_turn(phase), max(power(x), power(y)) <= longest * longest

  claim dot(with_phase(x, row, phase), with_phase(y, row, phase))
    .minus(dot(x, y))
    .is_within(phase_drift)

  if 0 <= row < x.size {
    power_grows(x, x.size)
    power_grows(y, y.size)
    (a, b) = (single(x[row]), single(y[row]))
    (c, d) = (single(x[row].times(phase)), single(y[row].times(phase)))
    (e, f) = (single(phased(x[row], phase)), single(phased(y[row], phase)))
    phase_scales_dot(x[row], x[row], phase)
    phase_scales_dot(y[row], y[row], phase)
    phase_scales_dot(x[row], y[row], phase)
    dot_of_singles(x[row], x[row])
    dot_of_singles(y[row], y[row])
    dot_of_singles(e[0], f[0])
    turn_drifts(a, b, c, d, e, f, phase.power(), 23_171, phase_drift)
    replacing_moves_dot(x, y, row, e[0], f[0], x.size)
  }
}

spec fn single(x: Number) -> [Number] { [x] }

proof fn dot_of_singles(a: Number, b: Number) { claim dot(single(a), single(b)) == a.overlap(b) }

proof fn phase_scales_dot(a: Number, b: Number, phase: Number) {
  claim dot(single(a.times(phase)), single(b.times(phase)))
    == dot(single(a), single(b)).scaled(phase.power())

  dot_of_singles(a.times(phase), b.times(phase))
}

// A turn takes a and b to c and d, and multiplies every inner product by `gain`, which is nearly
// 2^30. Rounding them, by at most `error`, then gives e and f.
proof fn turn_drifts(
  a: [Number],
  b: [Number],
  c: [Number],
  d: [Number],
  e: [Number],
  f: [Number],
  gain: Int,
  error: Int,
  drift: Int,
) {
  require a.size == b.size == c.size == d.size
  require (a.size == 2 and error == 32_768 and drift == tilt_drift)
    or (a.size == 1 and error == 23_171 and drift == phase_drift)
  require (gain - (1 << 30)).abs() <= table_error, max(power(a), power(b)) <= longest * longest
  require power(c) == power(a) * gain,
    power(d) == power(b) * gain,
    dot(c, d) == dot(a, b).scaled(gain)
  require is_rounding(e, c, 1 << 15), is_rounding(f, d, 1 << 15)

  claim dot(e, f).minus(dot(a, b)).is_within(drift)

  length = longest * 32_769
  rounding_moves_dot(c, d, e, f, 1 << 15, length, error)
  dot_is_within(a, b, longest, longest)
  excess = Number { re: gain - (1 << 30), im: 0 }

  vectors.product_is_within(dot(a, b), excess, longest * longest, table_error)
  (before, after) = (dot(a, b).scaled(1 << 30), dot(e, f).scaled(1 << 30))

  // The table's error scales the inner product, and rounding moves it further.
  prove dot(c, d).minus(before) == dot(a, b).times(excess)
  (by_table, by_rounding) = (longest * longest * table_error, 2 * length * error + error * error)
  errors_add_up(before, dot(c, d), after, by_table, by_rounding)
}

proof fn errors_add_up(a: Number, b: Number, c: Number, first: Int, second: Int) {
  require b.minus(a).is_within(first), c.minus(b).is_within(second)

  claim c.minus(a).is_within(first + second)

  sum_is_within(b.minus(a), c.minus(b), first, second)
}

proof fn widen(x: Number, most: Int, wider: Int) {
  require x.is_within(most), most <= wider

  claim x.is_within(wider)
}
