// A slow, plain version of the coder's mathematics, in floating point. It uses none of the package.

import math { pi }
import random

pub data Number { re: F64, im: F64 = 0.0 }

pub type Column = List<Number>
pub type Matrix = List<Column>

pub fn Number.plus(self, other: Number) -> Number {
  Number { re: @re + other.re, im: @im + other.im }
}

pub fn Number.times(self, other: Number) -> Number {
  Number { re: @re * other.re - @im * other.im, im: @re * other.im + @im * other.re }
}

pub fn Number.scaled(self, factor: F64) -> Number { @times(Number { re: factor }) }
pub fn Number.length(self) -> F64 { @re.hypot(@im) }
pub fn phase(radians: F64) -> Number { Number { re: radians.cos(), im: radians.sin() } }

// The inner product, with `a` conjugated.
pub fn dot(a: Column, b: Column) -> Number {
  var total = Number { re: 0.0 }
  for i, x in a {
    total = total.plus(Number { re: x.re, im: -x.im }.times(b[i]))
  }

  total
}

pub fn added(a: Column, factor: Number, b: Column) -> Column {
  List.filled_by(a.size, i => a[i].plus(factor.times(b[i])))
}

pub fn turned(column: Column, radians: F64) -> Column { column.map(x => x.times(phase(radians))) }

// The Gram-Schmidt process.
pub fn orthonormal(matrix: Matrix) -> Matrix {
  var done = List<Column>()
  for column in matrix {
    var rest = copy column
    for earlier in done { rest = added(rest, dot(earlier, rest).scaled(-1.0), earlier) }
    length = dot(rest, rest).re.sqrt()
    done.push(rest.map(x => x.scaled(1.0 / length)))
  }

  done
}

pub fn noise(edit rng: random.Rng, antennas: Size, streams: Size) -> Matrix {
  List.filled_by(streams, _ => List.filled_by(antennas, _ => Number {
    re: rng.normal(),
    im: rng.normal(),
  }))
}

// The share of the power that misses `ideal` if it's sent along `actual`.
pub fn column_loss(ideal: Column, actual: Column) -> F64 {
  1.0 - dot(ideal, actual).length().powi(2) / (dot(ideal, ideal).re * dot(actual, actual).re)
}

// The furthest that a column's squared length is from 1, or two columns' inner product from 0.
pub fn orthonormal_error(matrix: Matrix) -> F64 {
  var worst = 0.0
  for i, a in matrix {
    for j, b in matrix {
      error = dot(a, b).plus(Number { re: if i == j { -1.0 } else { 0.0 } }).length()
      if error > worst { worst = error }
    }
  }

  worst
}

// In radians.
pub data Rotation { phase: F64, tilt: F64 }

// Applies the rotations, from the last to the first, to the first columns of the identity matrix.
pub fn rebuild(antennas: Size, streams: Size, rotations: [Rotation]) -> Matrix {
  var rows = List<(Int, Int)>()
  for pivot in 0..streams {
    for row in pivot + 1..antennas { rows.push((pivot, row)) }
  }

  List.filled_by(streams, stream => {
    var column = List.filled_by(antennas, i => Number { re: F64(Int(i == stream)) })
    for i, (pivot, row) in reverse rows {
      (cos, sin) = (rotations[i].tilt.cos(), rotations[i].tilt.sin())
      (upper, lower) = (column[pivot], column[row])
      column[pivot] = upper.scaled(cos).plus(lower.scaled(-sin))
      column[row] = upper.scaled(sin).plus(lower.scaled(cos)).times(phase(rotations[i].phase))
    }

    column
  })
}

// The rotations that `rebuild` makes these perpendicular columns from, but for their phases.
pub fn decompose(matrix: Matrix) -> List<Rotation> {
  var columns = copy matrix, rotations = List<Rotation>()
  for pivot in 0..columns.size {
    for row in pivot + 1..columns[0].size {
      rotation = rotation_of(columns[pivot][pivot], columns[pivot][row])
      (cos, sin) = (rotation.tilt.cos(), rotation.tilt.sin())
      for edit column in columns {
        (upper, lower) = (column[pivot], column[row].times(phase(-rotation.phase)))
        column[pivot] = upper.scaled(cos).plus(lower.scaled(sin))
        column[row] = upper.scaled(-sin).plus(lower.scaled(cos))
      }

      rotations.push(rotation)
    }
  }

  rotations
}

// A silent entry has no phase, and two of them have the steepest tilt.
fn rotation_of(upper: Number, lower: Number) -> Rotation {
  if upper.length() < 1.0 / 256.0 { return Rotation { phase: 0.0, tilt: pi / 2.0 } }
  if lower.length() < 1.0 / 256.0 { return Rotation { phase: 0.0, tilt: 0.0 } }
  Rotation {
    phase: lower.im.atan2(lower.re) - upper.im.atan2(upper.re),
    tilt: lower.length().atan2(upper.length()),
  }
}

// A later column's angle may count as a multiple of 22.5 degrees from up to 0.48 away. This returns
// the multiple if the angle is that near, and was `sent` in a step beside it.
fn as_counted(angle: F64, sent: F64) -> F64 {
  multiple = (angle / (pi / 8.0)).round() * pi / 8.0
  is_sent_so = (sent - multiple).cos() > (pi / 512.0).cos()
  if is_sent_so and (angle - multiple).abs() <= 0.48.to_radians() { multiple } else { angle }
}

// The matrix once its angles count as they do in the `sent` rotations.
pub fn with_counted_angles(matrix: Matrix, sent: [Rotation]) -> Matrix {
  antennas = matrix[0].size
  var rotations = decompose(matrix)
  for i in antennas - 1..rotations.size {
    rotations[i].phase = as_counted(rotations[i].phase, sent[i].phase)
    rotations[i].tilt = as_counted(rotations[i].tilt, sent[i].tilt)
  }

  rebuild(antennas, matrix.size, rotations)
}

// The largest distance between an entry of one matrix and the same entry of the other.
pub fn distance(a: Matrix, b: Matrix) -> F64 {
  var worst = 0.0
  for i, column in a {
    for x in added(column, Number { re: -1.0 }, b[i]) { worst = max(worst, x.length()) }
  }

  worst
}

// The sizes of the groups that have this width, lowest first.
pub fn even_sizes(frequencies: [i16], width: Int) -> List<Int> {
  var sizes = List<Int>(), group_end = Int.min_value()
  for frequency in frequencies {
    if frequency >= group_end {
      group_end = frequency + width
      sizes.push(0)
    }

    sizes[sizes.size - 1] += 1
  }

  sizes
}

// Reads a report's header and any map, and returns its groups' sizes.
pub fn read_sizes(frequencies: [i16], report: [u8], edit at: Int) -> List<Int> {
  at = 4
  code = read_bits(report, edit at, 4)
  if code != 7 { return even_sizes(frequencies, 1 << code) }

  var sizes = List<Int>()
  for size in even_sizes(frequencies, 64) { sizes.append(read_cuts(size, report, edit at)) }
  sizes
}

fn read_cuts(size: Int, report: [u8], edit at: Int) -> List<Int> {
  if read_bits(report, edit at, 1) == 0 { return [size] }
  if size == 1 { panic("a single frequency is cut") }
  lower = read_cuts(size - size / 2, report, edit at)
  lower + read_cuts(size / 2, report, edit at)
}

// Returns each frequency's matrix.
pub fn decode(antennas: Size, streams: Size, frequencies: [i16], report: [u8]) -> List<Matrix> {
  read_rotations(antennas, streams, frequencies, report)
    .map(rotations => { rebuild(antennas, streams, rotations) })
}

// Reads a report a bit at a time, as README.md describes it, and returns each frequency's
// rotations.
pub fn read_rotations(
  antennas: Size,
  streams: Size,
  frequencies: [i16],
  report: [u8],
) -> List<List<Rotation>> {
  var at = 0
  precision = read_bits(report, edit at, 4)
  step = pi / F64(2 << precision)

  var all = List<List<Rotation>>()
  sizes = read_sizes(frequencies, report, edit at)
  for size in sizes {
    var rotations = List<Rotation>()
    for pivot in 0..streams {
      for _ in pivot + 1..antennas {
        phase_code = read_bits(report, edit at, precision + 2)
        tilt_code = read_bits(report, edit at, precision)
        rotations.push(Rotation {
          phase: (F64(phase_code) + 0.5) * step,
          tilt: (F64(tilt_code) + 0.5) * step,
        })
      }
    }

    all.grow_by(size, rotations)
  }

  if (at + 7) / 8 != report.size { panic("the report has bytes left over") }
  all
}

pub fn read_bits(bytes: [u8], edit at: Int, count: Int) -> Int {
  var number = 0
  for i in 0..count {
    number += Int((bytes[at / 8] >> (at % 8)) & 1) << i
    at += 1
  }

  number
}

pub fn is_blank(matrix: Matrix) -> Bool { matrix.all(column => column.all(x => x.length() == 0.0)) }

// The position of the measured frequency that's nearest to this one, if that's a neighbor.
pub fn nearest_measured(frequencies: [i16], matrices: [Matrix], frequency: Int) -> Int? {
  measured = List.filled_by(matrices.size, i => Int(i)).filter(i => not is_blank(matrices[i]))
  nearest = try measured.min_by(i => ((frequencies[i] - frequency).abs(), frequencies[i]))
  if (frequencies[nearest] - frequency).abs() < 64 { nearest } else { none }
}

// The share of all the power that's lost. Each column counts in proportion to its squared length.
pub fn loss(ideal: [Matrix], actual: [Matrix]) -> F64 {
  var lost = 0.0, possible = 0.0
  for i, matrix in ideal {
    if is_blank(matrix) { continue }
    for j, column in matrix {
      power = dot(column, column).re
      lost += power * column_loss(column, actual[i][j])
      possible += power
    }
  }

  lost / possible
}

// The matrix that each frequency should share with its group, before any rounding, as long as the
// middle member serves the group well.
pub fn shared(frequencies: [i16], matrices: [Matrix], width: Int) -> List<Matrix> {
  var all = List<Matrix>()
  while all.size < matrices.size {
    start = all.size
    size = frequencies[start..].count(frequency => Int(frequency) - frequencies[start] < width)
    middle = matrices[start + size / 2]
    mean = List.filled_by(middle.size, stream => {
      var sum = middle[stream].map(_ => Number { re: 0.0 })
      for member in matrices[start..start + size] {
        sum = added(sum, dot(member[stream], middle[stream]), member[stream])
      }

      sum
    })

    all.grow_by(size, orthonormal(mean))
  }

  all
}
