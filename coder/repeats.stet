// Keeps a column that repeats earlier ones from taking the signal of a stream after it.
//
// `decompose` gives each stream what's left of its column once the earlier streams' directions are
// taken out. A repeat has only noise left, which may point along a later stream. So it's first
// given a direction that no other stream wants. That's seldom needed, and is done a lane at a time.

import ./gram_schmidt { Column, Component, Unit, have_parts_within, power_of }
import ./fixed_point { Complexes, Lane, Reals, lanes, working_one }
import ./layout { Shape, max_antennas }
import ./matrices { Entries, parts }
import ./overlaps { have_small_parts, overlaps_in_mean, overlaps_in_members }
import ./rotations { has_columns_within, column_in, longest_mean }
import ./vectors { Number, dot_of_first, power }

part proofs/repeats

// A column is a repeat if less than this is left of it, once the others' directions are taken out.
const least_left = u16(working_one / 16)

// Two columns are perpendicular if their inner product is less than this, as rounding leaves it.
const most_overlap = Int(working_one) / 2048

// The order in which streams get their directions. A stream that's perpendicular to all the others
// takes nothing by going first, but is kept from the noise that nearly repeated columns magnify.
type Rank = perpendicular | ordinary | repeat

// Replaces any columns of the groups' `mean` that could take from a later stream.
internal fn set_repeats_aside(
  shape: Shape,
  members: [Entries],
  typical: [Entries],
  edit mean: [Complexes],
) {
  require typical.size == shape.entry_count(), mean.size == shape.entry_count()
  proved require has_columns_within(mean, shape, longest_mean)

  claim has_columns_within(mean, shape, longest_mean)

  // It takes a column, its repeat and a stream after them.
  if shape.streams < 3 { return }

  proof parts_are_small(mean, shape)
  in_mean = overlaps_in_mean(shape, mean)
  if not in_mean.has(true) { return }

  // Sharing alone makes a mean's columns overlap, wherever the band changes quickly.
  in_members = overlaps_in_members(shape, members)
  for k in 0..lanes {
    invariant has_columns_within(mean, shape, longest_mean)

    if not (in_mean[k] and in_members[k]) { continue }
    (columns, guides) = lane_columns(shape, mean, typical, k)
    for stream, column in harmless_columns(shape, columns, rank_streams(columns, guides)) {
      put_column(shape, edit mean, stream, k, column)
    }
  }
}

// One lane's columns, of the mean and of the typical member.
fn lane_columns(
  shape: Shape,
  mean: [Complexes],
  typical: [Entries],
  k: Lane,
) -> (List<Unit>, List<Unit>) {
  require typical.size == shape.entry_count(), mean.size == shape.entry_count()
  proved require have_small_parts(mean)

  claim result.0.size == shape.streams and result.1.size == shape.streams

  var columns = List<Unit>(), guides = List<Unit>()
  for stream in 0..shape.streams {
    var column: Column = [Component {}; max_antennas], guide: Column = [Component {}; max_antennas]
    for row in 0..shape.antennas {
      at = stream * shape.antennas + row
      column[row] = Component { re: mean[at].re[k], im: mean[at].im[k] }
      (re, im) = parts(typical[at][k])
      guide[row] = Component { re, im }
    }

    columns.push(Unit.along(column))
    guides.push(Unit.along(guide))
  }

  (columns, guides)
}

fn put_column(shape: Shape, edit mean: [Complexes], stream: Size, k: Lane, column: Unit) {
  require mean.size == shape.entry_count(), stream < shape.streams
  proved require has_columns_within(mean, shape, longest_mean)

  claim has_columns_within(mean, shape, longest_mean)

  start = stream * shape.antennas
  for row in 0..shape.antennas {
    mean[start + row].re[k] = column.entries[row].re
    mean[start + row].im[k] = column.entries[row].im
  }

  proof put_column_is_short(old mean, mean, shape, stream, k, column)
}

// Returns new columns for the streams before the last one that's at risk. They're perpendicular to
// each other and to that one's direction, so `decompose` takes nothing from it for them.
fn harmless_columns(shape: Shape, columns: [Unit], ranks: [Rank]) -> List<Unit> {
  require columns.size == shape.streams, ranks.size == shape.streams

  claim result.size <= shape.streams

  var directions = directions_by_rank(columns, ranks), harmless = List<Unit>()
  for stream in 0..last_at_risk(ranks, directions) {
    direction = directions[stream] else spare_direction(shape, directions)
    directions[stream] = direction
    harmless.push(direction)
  }

  harmless
}

// Each stream in order of rank gets what the ones before it leave of its column, or none if that's
// too little.
fn directions_by_rank(columns: [Unit], ranks: [Rank]) -> List<Unit?> {
  require ranks.size == columns.size, columns.size <= max_antennas

  claim result.size == columns.size

  var directions: List<Unit?> = List.filled(columns.size, none)
  for rank in Rank.all {
    for stream, column in columns {
      if ranks[stream] == rank {
        directions[stream] = column.direction_left(directions, least_left)
      }
    }
  }

  directions
}

// The last stream that could lose signal to the columns before it, or 0 if none could. A stream
// that isn't a repeat is at risk if it comes after one, or if it's perpendicular, since near
// repeats before it magnify their noise. A column only takes from later ones, so from this stream
// on, the mean can be left as it is.
fn last_at_risk(ranks: [Rank], directions: [Unit?]) -> Size {
  require directions.size == ranks.size

  claim result <= ranks.size

  var last: Size = 0, is_after_repeat = false
  for stream, rank in ranks {
    if rank == :repeat or directions[stream] is none {
      is_after_repeat = true
    } else if rank == :perpendicular or is_after_repeat {
      last = stream
    }
  }

  last
}

// The repeats are looked for in `guides`, the typical member's columns, as a mean of mixes needn't
// be a mix of the means. One that's only in the mean shows when nothing is left of it.
fn rank_streams(columns: [Unit], guides: [Unit]) -> List<Rank> {
  require columns.size == guides.size, guides.size <= max_antennas

  claim result.size == columns.size

  var ranks = List<Rank>(), taken = List<Unit?>()
  for stream, guide in guides {
    left = guide.direction_left(taken, least_left)
    ranks.push(
      if is_perpendicular(columns, stream) {
        :perpendicular
      } else if left is none {
        :repeat
      } else {
        :ordinary
      }
    )
    taken.push(left)
  }

  ranks
}

fn is_perpendicular(columns: [Unit], stream: Size) -> Bool {
  require stream < columns.size

  every other in 0..columns.size {
    other == stream or columns[other].overlap(columns[stream]).power() < most_overlap * most_overlap
  }
}

// What's left of the last antenna that has enough left. Fewer directions are taken than there are
// antennas, so if none of the others has, the first one does.
fn spare_direction(shape: Shape, taken: [Unit?]) -> Unit {
  require taken.size <= max_antennas

  for antenna in reverse 1..shape.antennas {
    if only_antenna(antenna).direction_left(taken, least_left) is some(direction) {
      return direction
    }
  }

  Unit.along(only_antenna(0).remainder(taken))
}

fn only_antenna(antenna: Size) -> Unit {
  require antenna < max_antennas

  var column: Column = [Component {}; max_antennas]
  column[antenna] = Component { re: working_one }
  Unit.along(column)
}
