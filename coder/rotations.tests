import math { pi }
import random
import ../tests/checks { rare_formula_error }
import ../tests/plain { Matrix }
import ../tests/samples { fixed, radians }

// Takes the matrix apart, with no rounding of the angles.
fn angles_of(matrix: Matrix) -> List<plain.Rotation> {
  shape = Shape { antennas: matrix[0].size, streams: matrix.size }
  var entries = matrix.flat_map(column => {
    column.map(x => {
      (re, im) = (i32(fixed(x.re, 32_768)), i32(fixed(x.im, 32_768)))
      Complexes { re: [re; lanes], im: [im; lanes] }
    })
  })

  var rotations = List.filled(shape.rotation_count(), Rotations {})
  decompose(shape, edit entries, edit rotations)
  rotations.map(r => plain.Rotation { phase: radians(r.phase[0]), tilt: radians(r.tilt[0]) })
}

// The plain version builds it again.
fn round_trip(matrix: Matrix) -> Matrix {
  plain.rebuild(matrix[0].size, matrix.size, angles_of(matrix))
}

fn same_directions(a: Matrix, b: Matrix) -> Bool {
  every i in 0..a.size { plain.column_loss(a[i], b[i]) < 1.0e-4 }
}

fn expect_directions_back(seed: u32, shape: Shape) {
  var rng = random.new(seed)
  matrix = plain.orthonormal(plain.noise(edit rng, shape.antennas, shape.streams))
  expect same_directions(matrix, round_trip(matrix))
    or same_directions(plain.with_counted_angles(matrix, angles_of(matrix)), round_trip(matrix))
}

test "a matrix's rotations give its directions back" (seed: u32, shape: Shape) {
  expect_directions_back(seed, shape)
}

test "rotations that count as multiples give back the directions of those multiples" {
  expect_directions_back(131_104, Shape { antennas: 8, streams: 7 })
}

test "rotations give the directions back when most entries are zero, and have no phase" (
  seed: u32,
  shape: Shape,
) {
  var rng = random.new(seed), order = List.filled_by(shape.antennas, i => i)
  rng.shuffle(edit order)
  matrix = order[..shape.streams].map(chosen => {
    List.filled_by(
      shape.antennas,
      i => plain.phase(F64(rng.below(8))).scaled(F64(Int(i == chosen))),
    )
  })

  expect same_directions(matrix, round_trip(matrix))
}

test "columns that aren't perpendicular are made so" {
  matrix: Matrix = [
    [plain.Number { re: 0.6 }, plain.Number { re: 0.0, im: 0.8 }, plain.Number { re: 0.0 }],
    [plain.Number { re: 0.5 }, plain.Number { re: 0.5 }, plain.Number { re: -0.5, im: 0.5 }],
  ]

  expect same_directions(plain.orthonormal(matrix), round_trip(matrix))
}

test "rebuilding agrees with the plain version" (seed: u32, shape: Shape, precision: Precision) {
  var rng = random.new(seed)
  rotations = List.filled_by(shape.rotation_count(), _ => {
    Rotations { phase: [u32(rng.below(1 << 32)); lanes], tilt: [u32(rng.below(1 << 30)); lanes] }
  })

  var entries = List.filled(shape.entry_count(), Complexes {})
  rebuild(shape, rotations, precision, edit entries)
  numbers =
    entries.map(x => plain.Number { re: F64(x.re[0]) / 32_768.0, im: F64(x.im[0]) / 32_768.0 })
  built = numbers.chunks(shape.antennas).map(column => copy column)

  step = pi / F64(2 << precision)
  angles = rotations.map(r => {
    plain.Rotation { phase: middle(r.phase[0], step), tilt: middle(r.tilt[0], step) }
  })

  expect plain.distance(built, plain.rebuild(shape.antennas, shape.streams, angles))
    < rare_formula_error
}

fn middle(angle: u32, step: F64) -> F64 { ((radians(angle) / step).floor() + 0.5) * step }

test "a matrix has a rotation for each entry below its diagonal" {
  expect Shape { antennas: 2, streams: 1 }.rotation_count() == 1
  expect Shape { antennas: 2, streams: 2 }.rotation_count() == 1
  expect Shape { antennas: 4, streams: 2 }.rotation_count() == 5
  expect Shape { antennas: 8, streams: 8 }.rotation_count() == 28
}
