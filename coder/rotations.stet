// Breaks matrices into rotations, and builds them again, with one matrix in each lane.
//
// A matrix is stored a column at a time. There's a rotation for each column `pivot`, in order, and
// each row below it, in order. Undoing it takes a phase off that row, and then tilts the row into
// the pivot's row, until the pivot's column has nothing left there. What remains in the end is a
// phase for each column, which makes no difference to the steering and is dropped.

import ./fixed_point {
  Angles, Complexes, Lane, Polars, Reals, Turns, fine_turns, is_length_for, is_near_turn, lanes,
  longest_point, most_added, polars, quarter_turn, nearest_step, turn, turn_at, turns, working_one,
}
import ./layout { Shape }
import ./model {
  Rotation, are_rotations, built_column, built_column_is_short, is_turn, longest, phased,
  rotated_column, tilted_lower, tilted_upper, unit_column,
}
import ./setting { Precision, phase_bits }
import ./snapping { Snapper }
import ./vectors { Number, parts_are_within, power, power_grows, product_is_within, zero }

part proofs/rotations, proofs/decompose

internal data Rotations { phase: Angles = [0; lanes], tilt: Angles = [0; lanes] }

// A tilt that was any larger would spill out of its field in the report.
internal spec fn have_small_tilts(rotations: [Rotations]) -> Bool {
  every rotation in rotations {
    every k in 0..lanes { rotation.tilt[k] < quarter_turn }
  }
}

// The longest column that `decompose` takes, which is 1.59. A group's mean is really 1.1 at most,
// but this is easier to prove.
internal const longest_mean = 52_000

// Finds the rotations of `matrix`, which is used up. Its columns needn't be of unit length or
// perpendicular: the rotations describe what the Gram-Schmidt process would make of them. A column
// that repeats earlier ones gets an arbitrary direction, so see `set_repeats_aside`.
internal simd fn decompose(shape: Shape, edit matrix: [Complexes], edit rotations: [Rotations]) {
  require matrix.size == shape.entry_count(), rotations.size == shape.rotation_count()
  proved require have_small_tilts(rotations) and has_columns_within(matrix, shape, longest_mean)

  claim have_small_tilts(rotations)

  var next: Size = 0, snapper = Snapper.new()
  for pivot in 0..min(shape.streams, shape.antennas - 1) {
    invariant 2 * next == pivot * (2 * shape.antennas - pivot - 1) and next <= 7 * pivot

    column = pivot * shape.antennas
    proof pivot_entries_fit(matrix, shape, pivot, pivot)
    top = audible_polars(matrix[column + pivot])
    var gathered = top.length, reference = Reference { angle: top.angle, loudest: top.length }
    spec first = matrix
    for row in pivot + 1..shape.antennas {
      // Each rotation that's undone may lengthen the later columns a little, by rounding.
      invariant have_grown_by(matrix, shape, next)
      invariant every k in 0..lanes {
        column_in(matrix, shape, pivot, k) == column_in(first, shape, pivot, k)
      }

      invariant every k in 0..lanes {
        is_gathered(gathered[k], column_in(first, shape, pivot, k), row)
      }

      proof pivot_entries_fit(matrix, shape, pivot, row)
      entry = audible_polars(matrix[column + row])
      both = polars(gathered, entry.length)
      gathered = both.length

      phase = reference.measure_phases(entry, edit snapper)
      tilt = as_tilts(snapper.for_undoing(both.angle, both.length))
      rotations[next] = Rotations {
        phase: snapper.for_report(phase),
        tilt: as_tilts(snapper.for_report(tilt)),
      }

      if pivot + 1 < shape.streams {
        unrotate_rows(
          shape,
          edit matrix,
          pivot,
          row,
          fine_turns(phase),
          fine_turns(tilt),
          proof_only(next),
        )
      }

      next += 1
    }

    snapper.next_column()
  }
}

// The angle that a column's phases are measured from, and the length of its loudest entry so far.
data Reference { angle: Angles, loudest: Reals }

// Returns the phases of a column's next entry. A silent entry has none, so they're measured from
// the first that isn't silent.
inline fn Reference.measure_phases(edit self, entry: Polars, edit snapper: Snapper) -> Angles {
  var phases: Angles = [0; lanes], weaker: Reals = [0; lanes]
  for k in 0..lanes {
    weaker[k] = min(entry.length[k], @loudest[k])
    phases[k] = if weaker[k] == 0 { 0 } else { entry.angle[k] -% @angle[k] }
  }

  snapper.note_entries(weaker)
  phases = snapper.for_undoing(phases, weaker)

  // The louder side keeps its angle, and the weaker one takes the error of the snap.
  for k in 0..lanes {
    @angle[k] = if entry.length[k] > @loudest[k] { entry.angle[k] -% phases[k] } else { @angle[k] }
    @loudest[k] = max(@loudest[k], entry.length[k])
  }

  phases
}

// A tilt has to be less than a quarter turn. A snap may land on one, and CORDIC just outside, or
// anywhere if both lengths are 0.
inline fn as_tilts(angles: Angles) -> Angles {
  claim every k in 0..lanes { result[k] < quarter_turn }

  var tilts: Angles = [0; lanes]
  for k in 0..lanes {
    tilts[k] = u32.wrap(i32.wrap(angles[k]).clamp(0, i32(quarter_turn - 1)))
  }

  tilts
}

// Undoes a rotation in the columns after the pivot's. `done` rotations were undone before it.
inline fn unrotate_rows(
  shape: Shape,
  edit matrix: [Complexes],
  pivot: Size,
  row: Size,
  phase: Turns,
  tilt: Turns,
  done: ProofOnly<Int>,
) {
  require matrix.size == shape.entry_count(), pivot < row < shape.antennas, pivot < shape.streams
  proved require have_grown_by(matrix, shape, done)
    and done < 56
    and are_near_turns(phase)
    and are_near_turns(tilt)

  claim have_grown_by(matrix, shape, done + 1)
  claim every k in 0..lanes {
    column_in(matrix, shape, pivot, k) == column_in(old matrix, shape, pivot, k)
  }

  for stream in pivot + 1..shape.streams {
    invariant have_grown_by(matrix, shape, done + 1)
    invariant every s in 0..shape.streams {
      every k in 0..lanes {
        pivot < s < stream or column_in(matrix, shape, s, k) == column_in(old matrix, shape, s, k)
      }
    }

    (upper, lower) = (stream * shape.antennas + pivot, stream * shape.antennas + row)
    spec before = matrix
    proof pairs_are_within(matrix, shape, stream, pivot, row, longest_grown)
    (a, b) = unrotated(matrix[upper], matrix[lower], phase, tilt)
    matrix[upper] = a
    proof write_changes_one_column(before, matrix, shape, stream, pivot)
    spec halfway = matrix
    matrix[lower] = b
    proof write_changes_one_column(halfway, matrix, shape, stream, row)
    prove every k in 0..lanes {
      power(column_in(matrix, shape, stream, k))
        <= power(column_in(before, shape, stream, k)) + 3 * most_added
    } by {
      prove column_in(before, shape, stream, k)[pivot] == before[upper].lane(k)
        and column_in(before, shape, stream, k)[row] == before[lower].lane(k)
      replacing_pair_moves_power(
        column_in(before, shape, stream, k),
        pivot,
        row,
        a.lane(k),
        b.lane(k),
      )
    }
  }
}

// An entry that's shorter than 1/256 counts as silent. Its angle would be mostly rounding noise,
// which changes with the column's phase.
const faintest = working_one / 256

inline fn audible_polars(entries: Complexes) -> Polars {
  proved require every k in 0..lanes { entries.lane(k).is_within(longest_point) }

  claim every k in 0..lanes { is_length_for(result.length[k], entries.lane(k)) }

  var found = polars(entries.re, entries.im)
  for k in 0..lanes {
    invariant every j in 0..lanes { is_length_for(found.length[j], entries.lane(j)) }

    found.length[k] = if found.length[k] < faintest { 0 } else { found.length[k] }
  }

  found
}

// Rounds the rotations to `precision`, and builds the matrix that they then describe.
internal simd fn rebuild(
  shape: Shape,
  rotations: [Rotations],
  precision: Precision,
  edit matrix: [Complexes],
) {
  require matrix.size == shape.entry_count(), rotations.size == shape.rotation_count()

  claim every stream in 0..shape.streams {
    every k in 0..lanes {
      column_in(matrix, shape, stream, k)
        == built_column(shape.antennas, stream, rotations_in(rotations, precision, k), 0, 1)
    }
  }

  set_to_identity(shape, edit matrix)
  var next = rotations.size
  for pivot in reverse 0..shape.streams {
    invariant 2 * next == pivot * (2 * shape.antennas - pivot - 1) and next <= rotations.size
    invariant is_built_from(matrix, shape, rotations[next..], precision, pivot, pivot + 1)

    for row in reverse pivot + 1..shape.antennas {
      // The matrices so far are what the model builds from the rotations that come later.
      invariant is_built_from(matrix, shape, rotations[next..], precision, pivot, row)

      next -= 1
      phase = named_turns(rotations[next].phase, precision)
      tilt = named_turns(rotations[next].tilt, precision)
      spec before = matrix
      proof built_matrix_is_short(matrix, shape, rotations[next + 1..], precision, pivot, row + 1)
      rotate_rows(shape, edit matrix, pivot, row, phase, tilt)
      proof one_more_is_built(
        before,
        matrix,
        shape,
        rotations[next..],
        precision,
        pivot,
        row,
        phase,
        tilt,
      )
    }
  }
}

inline fn set_to_identity(shape: Shape, edit matrix: [Complexes]) {
  require matrix.size == shape.entry_count()

  claim every stream in 0..shape.streams {
    every k in 0..lanes {
      column_in(matrix, shape, stream, k) == unit_column(shape.antennas, stream)
    }
  }

  matrix.fill(Complexes {})
  for stream in 0..shape.streams {
    invariant every s in 0..shape.streams {
      every k in 0..lanes {
        column_in(matrix, shape, s, k)
          == unit_column(shape.antennas, if s < stream { s } else { -1 })
      }
    }

    spec before = matrix
    matrix[stream * shape.antennas + stream] = Complexes { re: [working_one; lanes] }
    proof write_changes_one_column(before, matrix, shape, stream, stream)
  }
}

// The columns before the pivot's have only zeros in these rows, so they're skipped.
inline fn rotate_rows(
  shape: Shape,
  edit matrix: [Complexes],
  pivot: Size,
  row: Size,
  phase: Turns,
  tilt: Turns,
) {
  require matrix.size == shape.entry_count(), pivot < row < shape.antennas, pivot < shape.streams
  proved require has_columns_within(matrix, shape, longest) and are_turns(phase) and are_turns(tilt)

  claim are_rotated(old matrix, matrix, shape, pivot, row, phase, tilt, shape.streams)

  for stream in pivot..shape.streams {
    invariant are_rotated(old matrix, matrix, shape, pivot, row, phase, tilt, stream)

    (upper, lower) = (stream * shape.antennas + pivot, stream * shape.antennas + row)
    spec before = matrix
    prove are_pairs_within(matrix[upper], matrix[lower], longest) by {
      pairs_are_within(matrix, shape, stream, pivot, row, longest)
    }

    (a, b) = rotated(matrix[upper], matrix[lower], phase, tilt)
    matrix[upper] = a
    proof write_changes_one_column(before, matrix, shape, stream, pivot)
    spec halfway = matrix
    matrix[lower] = b
    proof write_changes_one_column(halfway, matrix, shape, stream, row)
  }
}

// The low bits of an angle that a report leaves out.
internal fn dropped_bits(precision: Precision) -> Size { 32 - phase_bits(precision) }

// The cosines and sines of the middles of the angles' steps.
inline fn named_turns(angles: Angles, precision: Precision) -> Turns {
  claim every k in 0..lanes {
    result.lane(k) == named_turn(code_of(angles[k], precision), precision)
  }

  var middles: Angles = [0; lanes]
  for k in 0..lanes { middles[k] = middle_of_step(angles[k], precision) }
  turns(middles)
}

inline fn middle_of_step(angle: u32, precision: Precision) -> u32 {
  claim nearest_step(result) == (2 * code_of(angle, precision) + 1) << (9 - precision)

  step = u32(1) << dropped_bits(precision)
  (angle & ~(step - 1)) | (step / 2)
}

inline fn rotated(
  upper: Complexes,
  lower: Complexes,
  phase: Turns,
  tilt: Turns,
) -> (Complexes, Complexes) {
  proved require are_pairs_within(upper, lower, longest) and are_turns(phase) and are_turns(tilt)

  claim every k in 0..lanes {
    result.0.lane(k) == tilted_upper(upper.lane(k), lower.lane(k), tilt.lane(k))
      and result.1.lane(k)
        == phased(tilted_lower(upper.lane(k), lower.lane(k), tilt.lane(k)), phase.lane(k))
  }

  var a = Complexes {}, b = Complexes {}
  for k in 0..lanes {
    invariant every j in 0..k {
      a.lane(j) == tilted_upper(upper.lane(j), lower.lane(j), tilt.lane(j))
        and b.lane(j)
          == phased(tilted_lower(upper.lane(j), lower.lane(j), tilt.lane(j)), phase.lane(j))
    }

    proof tilt_can_be_turned(upper.lane(k), lower.lane(k), tilt.lane(k))
    (a.re[k], b.re[k]) = turn(upper.re[k], lower.re[k], tilt.cos[k], tilt.sin[k])
    (a.im[k], b.im[k]) = turn(upper.im[k], lower.im[k], tilt.cos[k], tilt.sin[k])
    (b.re[k], b.im[k]) = turn(b.re[k], b.im[k], phase.cos[k], phase.sin[k])
  }

  (a, b)
}

// Swapping a point's coordinates before and after a turn reverses the turn.
inline fn unrotated(
  upper: Complexes,
  lower: Complexes,
  phase: Turns,
  tilt: Turns,
) -> (Complexes, Complexes) {
  proved require are_pairs_within(upper, lower, longest_grown)
    and are_near_turns(phase)
    and are_near_turns(tilt)

  claim every k in 0..lanes {
    result.0.lane(k).power() + result.1.lane(k).power()
      <= upper.lane(k).power() + lower.lane(k).power() + 3 * most_added
  }

  var a = Complexes {}, b = Complexes {}
  for k in 0..lanes {
    proof undoing_adds_little(upper.lane(k), lower.lane(k), phase.lane(k), tilt.lane(k))
    (im, re) = turn(lower.im[k], lower.re[k], phase.cos[k], phase.sin[k])
    (b.re[k], a.re[k]) = turn(re, upper.re[k], tilt.cos[k], tilt.sin[k])
    (b.im[k], a.im[k]) = turn(im, upper.im[k], tilt.cos[k], tilt.sin[k])
  }

  (a, b)
}

// The rest of this file is only for claims.

// The bits of an angle that a report keeps.
internal spec fn code_of(angle: u32, precision: Precision) -> Int { angle >> (30 - precision) }

// The cosine + i sine of the angle that a code stands for.
internal spec fn named_turn(code: Int, precision: Precision) -> Number {
  turn_at((2 * code + 1) << (9 - precision))
}

// One lane's rotations, after rounding.
internal spec fn rotations_in(rotations: [Rotations], precision: Precision, k: Lane) -> [Rotation] {
  rotations.map(rotation => Rotation {
    phase: named_turn(code_of(rotation.phase[k], precision), precision),
    tilt: named_turn(code_of(rotation.tilt[k], precision), precision),
  })
}

// A column of one lane's matrix.
internal spec fn column_in(matrix: [Complexes], shape: Shape, stream: Int, k: Lane) -> [Number] {
  claim result.size == shape.antennas

  range_list(0, shape.antennas).map(row => {
    if matrix.get(stream * shape.antennas + row) is some(entry) { entry.lane(k) } else { zero() }
  })
}
