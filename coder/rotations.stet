// Breaks matrices into rotations, and builds them again, with one matrix in each lane.
//
// A matrix is stored a column at a time. There's a rotation for each column `pivot`, in order, and
// each row below it, in order. Undoing it takes a phase off that row, and then tilts the row into
// the pivot's row, until the pivot's column has nothing left there. What remains in the end is a
// phase for each column, which makes no difference to the steering and is dropped.

import ./fixed_point {
  Angles, Complexes, Polars, Turns, lanes, polars, quarter_turn, turn, turns, working_one,
}
import ./layout { Shape }
import ./setting { Precision, phase_bits }

// A tilt is less than a quarter turn.
internal data Rotations { phase: Angles = [0; lanes], tilt: Angles = [0; lanes] }

// Finds the rotations of `matrix`, which is used up. Its columns needn't be of unit length or
// perpendicular: the rotations describe what the Gram-Schmidt process would make of them.
internal simd fn decompose(shape: Shape, edit matrix: [Complexes], edit rotations: [Rotations]) {
  require matrix.size == shape.entry_count(), rotations.size == shape.rotation_count()

  var next: Size = 0
  for pivot in 0..min(shape.streams, shape.antennas - 1) {
    column = pivot * shape.antennas
    top = audible_polars(matrix[column + pivot])
    var gathered = top.length, reference = copy top.angle
    for row in pivot + 1..shape.antennas {
      entry = audible_polars(matrix[column + row])
      both = polars(gathered, entry.length)

      var found = Rotations {}
      for k in 0..lanes {
        // A silent entry has no phase, so phases are measured from the first that isn't silent.
        reference[k] = if gathered[k] == 0 { entry.angle[k] } else { reference[k] }
        phase = if entry.length[k] == 0 { 0 } else { entry.angle[k] -% reference[k] }
        found.phase[k] = snapped(phase)

        // CORDIC may land just outside the quarter turn, or anywhere if both lengths are 0.
        found.tilt[k] = u32.wrap(i32.wrap(snapped(both.angle[k])).clamp(0, i32(quarter_turn - 1)))
      }

      gathered = both.length
      rotations[next] = found
      next += 1
      if pivot + 1 == shape.streams { continue }

      (phase, tilt) = (turns(found.phase), turns(found.tilt))
      for stream in pivot + 1..shape.streams {
        (upper, lower) = (stream * shape.antennas + pivot, stream * shape.antennas + row)
        (matrix[upper], matrix[lower]) = unrotated(matrix[upper], matrix[lower], phase, tilt)
      }
    }
  }
}

// An entry that's shorter than 1/256 counts as silent. Its angle would be mostly rounding noise,
// which changes with the column's phase.
const faintest = working_one / 256

inline fn audible_polars(entries: Complexes) -> Polars {
  var found = polars(entries.re, entries.im)
  for k in 0..lanes {
    found.length[k] = if found.length[k] < faintest { 0 } else { found.length[k] }
  }

  found
}

// Regular matrices, such as real ones and Fourier's, have angles that are multiples of 22.5
// degrees. Those are on the edge of a step, where rounding noise would choose the side. So an angle
// that's within 0.09 degrees of one is moved onto it.
const snap_reach: u32 = 1 << 20

inline fn snapped(angle: u32) -> u32 {
  raised = angle +% snap_reach
  multiple = raised & ~(quarter_turn / 4 - 1)
  if raised % (quarter_turn / 4) < 2 * snap_reach { multiple } else { angle }
}

// Rounds the rotations to `precision`, and builds the matrix that they then describe.
//
// Rounding an angle leaves a rotation a rotation, so only the arithmetic can spoil the result. In
// units of 2^-16, a rotation moves a column from where it should be by at most 2 * 1.42 for the
// table's two entries, and 2 + 1.42 for rounding the tilt's four parts and the phase's two. There
// are at most 28 rotations, so that's 176 units in all.
internal simd fn rebuild(
  shape: Shape,
  rotations: [Rotations],
  precision: Precision,
  edit matrix: [Complexes],
) {
  require matrix.size == shape.entry_count(), rotations.size == shape.rotation_count()

  matrix.fill(Complexes {})
  var next = rotations.size
  for pivot in reverse 0..shape.streams {
    matrix[pivot * shape.antennas + pivot].re = [working_one; lanes]
    for row in reverse pivot + 1..shape.antennas {
      next -= 1
      phase = turns(rounded(rotations[next].phase, precision))
      tilt = turns(rounded(rotations[next].tilt, precision))
      for stream in pivot..shape.streams {
        (upper, lower) = (stream * shape.antennas + pivot, stream * shape.antennas + row)
        (matrix[upper], matrix[lower]) = rotated(matrix[upper], matrix[lower], phase, tilt)
      }
    }
  }
}

// The low bits of an angle that a report leaves out.
internal fn dropped_bits(precision: Precision) -> Size { 32 - phase_bits(precision) }

// Moves each angle to the middle of its step.
inline fn rounded(angles: Angles, precision: Precision) -> Angles {
  step = u32(1) << dropped_bits(precision)
  var middles: Angles = [0; lanes]
  for k in 0..lanes { middles[k] = (angles[k] & ~(step - 1)) | (step / 2) }
  middles
}

inline fn rotated(
  upper: Complexes,
  lower: Complexes,
  phase: Turns,
  tilt: Turns,
) -> (Complexes, Complexes) {
  var a = Complexes {}, b = Complexes {}
  for k in 0..lanes {
    (a.re[k], b.re[k]) = turn(upper.re[k], lower.re[k], tilt.cos[k], tilt.sin[k])
    (a.im[k], b.im[k]) = turn(upper.im[k], lower.im[k], tilt.cos[k], tilt.sin[k])
    (b.re[k], b.im[k]) = turn(b.re[k], b.im[k], phase.cos[k], phase.sin[k])
  }

  (a, b)
}

// Swapping a point's coordinates before and after a turn reverses the turn.
inline fn unrotated(
  upper: Complexes,
  lower: Complexes,
  phase: Turns,
  tilt: Turns,
) -> (Complexes, Complexes) {
  var a = Complexes {}, b = Complexes {}
  for k in 0..lanes {
    (im, re) = turn(lower.im[k], lower.re[k], phase.cos[k], phase.sin[k])
    (b.re[k], a.re[k]) = turn(re, upper.re[k], tilt.cos[k], tilt.sin[k])
    (b.im[k], a.im[k]) = turn(im, upper.im[k], tilt.cos[k], tilt.sin[k])
  }

  (a, b)
}
