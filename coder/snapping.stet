// Moves an angle that's very near a multiple of 22.5 degrees onto it.
//
// Regular matrices, such as real ones and Fourier's, have angles that are exact multiples. Those
// are on the edge of a step, where rounding noise would choose the side.
//
// The first column's angles are snapped as they're found. A later column's also have the noise of
// every rotation that was undone before them, so they need a longer reach. But undoing a rotation
// by an angle that isn't really a multiple throws off the angles after it, which may be, and a
// regular matrix has such near misses. So a later angle is snapped twice: from very near for
// undoing it, and then from further away just for the report.

import ./fixed_point { Angles, Reals, lanes, quarter_turn, working_one }

const whole_turn = 1 << 32

// An angle is snapped if it's within `reach` of a multiple. Noise turns a shorter point further, so
// below the length `steady` the reach grows in proportion, and stops growing at `weakest`.
//
// The reaches are 0.09, 0.035 and 0.24 degrees. The last is chosen to be clear of the angles that
// Fourier matrices have just short of a multiple.
table Snap      | reach: Int          | steady: i32      | weakest: i32 {
  first_column  | whole_turn / 4096   | working_one / 4  | 0
  later_undoing | whole_turn / 10_240 | working_one / 4  | 0
  later_report  | whole_turn / 1500   | working_one / 16 | working_one / 32
}

// Snaps the angles of one matrix in each lane, a column at a time.
internal type Snapper {
  is_first_column: Bool = true,
  // The shortest entry that a phase has been found from. It passes the most noise on.
  shortest_entry: Reals = [working_one; lanes],
}

internal inline fn Snapper.new() -> Snapper { Snapper {} }

internal inline fn Snapper.next_column(edit self) { @is_first_column = false }

// Notes that phases were found from entries of these lengths. A silent entry, of length 0, gave
// none.
internal inline fn Snapper.note_entries(edit self, lengths: Reals) {
  for k in 0..lanes {
    shortest = @shortest_entry[k]
    @shortest_entry[k] = if lengths[k] == 0 { shortest } else { min(shortest, lengths[k]) }
  }
}

// The angles to undo a rotation by. `lengths` are those of the points whose angles they are.
internal inline fn Snapper.for_undoing(self, angles: Angles, lengths: Reals) -> Angles {
  snapped(angles, lengths, if @is_first_column { :first_column } else { :later_undoing })
}

// The angles to report, for those that a rotation is undone by.
internal inline fn Snapper.for_report(self, angles: Angles) -> Angles {
  if @is_first_column { angles } else { snapped(angles, @shortest_entry, :later_report) }
}

// An angle is multiplied by a length in units of this, so that the product fits in 32 bits.
const angle_unit: i32 = 1 << 13

// `lengths` are those of the points whose noise the angles have.
inline fn snapped(angles: Angles, lengths: Reals, snap: Snap) -> Angles {
  longest_arc = i32(snap.reach * snap.steady / angle_unit)
  var moved: Angles = [0; lanes]
  for k in 0..lanes {
    raised = angles[k] +% quarter_turn / 8
    multiple = raised & ~(quarter_turn / 4 - 1)
    offset = i32(raised % (quarter_turn / 4)) - i32(quarter_turn / 8)
    arc = i32(offset.abs()) / angle_unit * lengths[k].clamp(snap.weakest, snap.steady)
    moved[k] = if arc < longest_arc { multiple } else { angles[k] }
  }

  moved
}
