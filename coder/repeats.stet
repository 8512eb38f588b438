// Keeps a column that repeats earlier ones from taking the signal of a stream after it.
//
// `decompose` gives each stream what's left of its column once the earlier streams' directions are
// taken out. A repeat has only noise left, which may point along a later stream. So it's first
// given a direction that no other stream wants. That's seldom needed, and is done a lane at a time.

import ./gram_schmidt { Column, Component, Unit, have_parts_within, power_of }
import ./fixed_point { Complexes, Lane, Reals, lanes, working_one }
import ./layout { Shape, max_antennas }
import ./matrices { Entries, parts }
import ./rotations { has_columns_within, column_in, longest_mean }
import ./vectors { Number, dot_of_first, power }

part proofs/repeats

// A column is a repeat if less than this is left of it, once the others' directions are taken out.
const least_left = u16(working_one / 16)

// Two columns are perpendicular if their inner product is less than this, as rounding leaves it.
const most_overlap = Int(working_one) / 2048

// The order in which streams get their directions. A stream that's perpendicular to all the others
// takes nothing by going first, but is kept from the noise that nearly repeated columns magnify.
type Rank = perpendicular | ordinary | repeat

// Replaces any columns of the groups' `mean` that could take from a later stream.
internal fn set_repeats_aside(
  shape: Shape,
  members: [Entries],
  typical: [Entries],
  edit mean: [Complexes],
) {
  require typical.size == shape.entry_count(), mean.size == shape.entry_count()
  proved require has_columns_within(mean, shape, longest_mean)

  claim has_columns_within(mean, shape, longest_mean)

  // It takes a column, its repeat and a stream after them.
  if shape.streams < 3 { return }

  proof parts_are_small(mean, shape)
  in_mean = find_overlaps(shape, mean)
  if not in_mean.has(true) { return }

  // Sharing alone makes a mean's columns overlap, wherever the band changes quickly.
  in_members = find_members_overlaps(shape, members)
  for k in 0..lanes {
    invariant has_columns_within(mean, shape, longest_mean)

    if not (in_mean[k] and in_members[k]) { continue }
    (columns, guides) = lane_columns(shape, mean, typical, k)
    for stream, column in harmless_columns(shape, columns, rank_streams(columns, guides)) {
      put_column(shape, edit mean, stream, k, column)
    }
  }
}

// Which lanes have two columns that overlap by more than 1/8. In the others, every column has over
// a third of its length left, so none is anywhere near a repeat.
simd fn find_overlaps(shape: Shape, matrix: [Complexes]) -> [Bool; lanes] {
  require matrix.size == shape.entry_count()
  proved require have_small_parts(matrix)

  var found = [false; lanes], powers = [[i32(0); lanes]; max_antennas]
  for stream in 0..shape.streams {
    column = matrix[stream * shape.antennas..][..shape.antennas]
    powers[stream] = rough_products(column, column).re
    for earlier in 0..stream {
      overlap = rough_products(matrix[earlier * shape.antennas..][..shape.antennas], column)
      for k in 0..lanes {
        shared = Int(overlap.re[k]) * overlap.re[k] + Int(overlap.im[k]) * overlap.im[k]
        possible = Int(powers[earlier][k]) * powers[stream][k]
        found[k] = found[k] or shared > possible >> 6
      }
    }
  }

  found
}

// The same, for any of each lane's members.
simd fn find_members_overlaps(shape: Shape, members: [Entries]) -> [Bool; lanes] {
  size = shape.entry_count()
  var found = [false; lanes], matrix = List.filled(size, Complexes {})
  for member in 0..members.size / size {
    invariant have_small_parts(matrix)

    for i, entries in members[member * size..][..size] { matrix[i] = widened(entries) }

    overlaps = find_overlaps(shape, matrix)
    for k in 0..lanes { found[k] = found[k] or overlaps[k] }
  }

  found
}

inline fn widened(entries: Entries) -> Complexes {
  claim every k in 0..lanes { result.lane(k).has_parts_within(1 << 15) }

  var wide = Complexes {}
  for k in 0..lanes { (wide.re[k], wide.im[k]) = parts(entries[k]) }
  wide
}

// The inner product of two columns, from parts that have only 12 bits after the point.
inline fn rough_products(a: [Complexes], b: [Complexes]) -> Complexes {
  require a.size == b.size, a.size <= max_antennas
  proved require have_small_parts(a) and have_small_parts(b)

  claim every k in 0..lanes { result.lane(k).has_parts_within(1 << 30) }

  var re: Reals = [0; lanes], im: Reals = [0; lanes]
  for i in 0..a.size {
    invariant every k in 0..lanes { Number { re: re[k], im: im[k] }.has_parts_within(i << 27) }

    for k in 0..lanes {
      re[k] = re[k] +% (rough(a[i].re[k], b[i].re[k]) +% rough(a[i].im[k], b[i].im[k]))
      im[k] = im[k] +% (rough(a[i].re[k], b[i].im[k]) -% rough(a[i].im[k], b[i].re[k]))
    }
  }

  Complexes { re, im }
}

inline fn rough(a: i32, b: i32) -> i32 {
  proved require -longest_mean <= a <= longest_mean and -longest_mean <= b <= longest_mean

  claim result == (a >> 3) * (b >> 3) and -(1 << 26) <= result <= 1 << 26

  (a >> 3) *% (b >> 3)
}

// One lane's columns, of the mean and of the typical member.
fn lane_columns(
  shape: Shape,
  mean: [Complexes],
  typical: [Entries],
  k: Lane,
) -> (List<Unit>, List<Unit>) {
  require typical.size == shape.entry_count(), mean.size == shape.entry_count()
  proved require have_small_parts(mean)

  claim result.0.size == shape.streams and result.1.size == shape.streams

  var columns = List<Unit>(), guides = List<Unit>()
  for stream in 0..shape.streams {
    var column: Column = [Component {}; max_antennas], guide: Column = [Component {}; max_antennas]
    for row in 0..shape.antennas {
      at = stream * shape.antennas + row
      column[row] = Component { re: mean[at].re[k], im: mean[at].im[k] }
      (re, im) = parts(typical[at][k])
      guide[row] = Component { re, im }
    }

    columns.push(Unit.along(column))
    guides.push(Unit.along(guide))
  }

  (columns, guides)
}

fn put_column(shape: Shape, edit mean: [Complexes], stream: Size, k: Lane, column: Unit) {
  require mean.size == shape.entry_count(), stream < shape.streams
  proved require has_columns_within(mean, shape, longest_mean)

  claim has_columns_within(mean, shape, longest_mean)

  start = stream * shape.antennas
  for row in 0..shape.antennas {
    mean[start + row].re[k] = column.entries[row].re
    mean[start + row].im[k] = column.entries[row].im
  }

  proof put_column_is_short(old mean, mean, shape, stream, k, column)
}

// Returns new columns for the streams before the last one that's at risk.
fn harmless_columns(shape: Shape, columns: [Unit], ranks: [Rank]) -> List<Unit> {
  require columns.size == shape.streams, ranks.size == shape.streams

  claim result.size <= shape.streams

  var directions: List<Unit?> = List.filled(shape.streams, none)
  for rank in Rank.all {
    for stream, column in columns {
      if ranks[stream] == rank {
        directions[stream] = column.direction_left(directions, least_left)
      }
    }
  }

  var last_at_risk: Size = 0, is_after_repeat = false
  for stream, rank in ranks {
    if rank == :repeat or directions[stream] is none {
      is_after_repeat = true
    } else if rank == :perpendicular or is_after_repeat {
      last_at_risk = stream
    }
  }

  var harmless = List<Unit>()
  for stream in 0..last_at_risk {
    direction = directions[stream] else spare_direction(shape, directions)
    directions[stream] = direction
    harmless.push(direction)
  }

  harmless
}

// The repeats are looked for in `guides`, the typical member's columns, as a mean of mixes needn't
// be a mix of the means. One that's only in the mean shows when nothing is left of it.
fn rank_streams(columns: [Unit], guides: [Unit]) -> List<Rank> {
  require columns.size == guides.size, guides.size <= max_antennas

  claim result.size == columns.size

  var ranks = List<Rank>(), taken = List<Unit?>()
  for stream, guide in guides {
    left = guide.direction_left(taken, least_left)
    ranks.push(
      if is_perpendicular(columns, stream) {
        :perpendicular
      } else if left is none {
        :repeat
      } else {
        :ordinary
      }
    )
    taken.push(left)
  }

  ranks
}

fn is_perpendicular(columns: [Unit], stream: Size) -> Bool {
  require stream < columns.size

  every other in 0..columns.size {
    other == stream or columns[other].overlap(columns[stream]).power() < most_overlap * most_overlap
  }
}

// What's left of the last antenna that has enough left. Fewer directions are taken than there are
// antennas, so if none of the others has, the first one does.
fn spare_direction(shape: Shape, taken: [Unit?]) -> Unit {
  require taken.size <= max_antennas

  for antenna in reverse 1..shape.antennas {
    if only_antenna(antenna).direction_left(taken, least_left) is some(direction) {
      return direction
    }
  }

  Unit.along(only_antenna(0).remainder(taken))
}

fn only_antenna(antenna: Size) -> Unit {
  require antenna < max_antennas

  var column: Column = [Component {}; max_antennas]
  column[antenna] = Component { re: working_one }
  Unit.along(column)
}
