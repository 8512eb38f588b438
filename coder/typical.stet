// Picks the member that the rest of a group is lined up with.
//
// That's the middle one, as long as it serves the group well. If it's the odd one out, the others
// have nothing in common with it to line up by, and the group would be steered its way.

import ./columns { are_short_columns, inner_products, is_short_column, most_power, numbers_in }
import ./fixed_point { Reals, lanes }
import ./layout { Group, Shape }
import ./matrices { Entries, column_of }
import ./members { member_column, member_is_short }
import ./vectors { power }

// Powers have 16 bits after the point here, and 1 is all of one stream at one frequency.
const whole_power: i32 = 1 << 16

// The most that a column can deliver to another, as both may be a little long.
const most_delivered: i32 = 3 * whole_power

// A column that delivers this share of its stream's power serves most of the group. It's over a
// half even for the longest columns, and isn't a round number, which regular matrices would tie.
const ample_share: i32 = 59 * whole_power / 100

// A later member has to be this much better to win, so that rounding noise never breaks a tie.
const clear_gain: i32 = whole_power / 10

// Returns the matrix of each group's typical member. `members` has the middle ones first.
internal fn typical_matrices(
  shape: Shape,
  members: [Entries],
  member_count: Size,
  groups: [Group],
) -> List<Entries> {
  require groups.size <= lanes, 1 <= member_count <= 64
  require members.size == member_count * shape.entry_count()
  proved require are_short_columns(members, shape)
    and every group in groups { group.size() <= member_count }

  claim result.size == shape.entry_count() and are_short_columns(result, shape)

  size = shape.entry_count()
  if member_count <= 2 { return copy members[..size] }

  chosen = typical_members(shape, members, member_count, groups)
  var typical = List.filled(size, [u32(0); lanes])
  for i in 0..size {
    invariant every j in 0..i {
      every k in 0..lanes { typical[j][k] == members[chosen[k] * size + j][k] }
    }

    var entries: Entries = [0; lanes]
    for k in 0..lanes { entries[k] = members[chosen[k] * size + i][k] }
    typical[i] = entries
  }

  prove every stream in 0..shape.streams {
    every k in 0..lanes { power(column_of(typical, shape, stream, k)) <= most_power }
  } by {
    member_is_short(members, member_count, shape, chosen[k], stream)
    prove column_of(typical, shape, stream, k)
      == member_column(members, shape, chosen[k], stream, k)
  }

  typical
}

// If the middle member serves any stream poorly, this takes the one that would deliver the most.
simd fn typical_members(
  shape: Shape,
  members: [Entries],
  member_count: Size,
  groups: [Group],
) -> [Size; lanes] {
  require groups.size <= lanes, 1 <= member_count <= 64
  require members.size == member_count * shape.entry_count()
  proved require are_short_columns(members, shape)
    and every group in groups { group.size() <= member_count }

  claim every member in result { member < member_count }

  // Neither member of a pair is the odd one out.
  var ample: Reals = [0; lanes]
  for lane, group in groups {
    if group.size() > 2 { ample[lane] = i32(group.size()) * ample_share }
  }

  var chosen: [Size; lanes] = [0; lanes]
  middle = service(shape, members, member_count, 0)
  if every k in 0..lanes { middle.weakest[k] >= ample[k] } { return chosen }

  var best = copy middle.total
  for member in 1..member_count {
    rival = service(shape, members, member_count, member)
    for k in 0..lanes {
      if middle.weakest[k] < ample[k] and rival.total[k] - clear_gain > best[k] {
        (chosen[k], best[k]) = (member, rival.total[k])
      }
    }
  }

  chosen
}

// The power that a matrix would deliver to a whole group, in all streams and in the weakest one.
data Service { total: Reals, weakest: Reals }

inline fn service(shape: Shape, members: [Entries], member_count: Size, sender: Size) -> Service {
  require sender < member_count <= 64, members.size == member_count * shape.entry_count()
  proved require are_short_columns(members, shape)

  claim every k in 0..lanes { result.total[k] >= 0 }

  var total: Reals = [0; lanes], weakest: Reals = [i32.max_value(); lanes]
  for stream in 0..shape.streams {
    invariant every k in 0..lanes { 0 <= total[k] <= stream * 64 * most_delivered }

    proof member_is_short(members, member_count, shape, sender, stream)
    sent = members[(sender * shape.streams + stream) * shape.antennas..][..shape.antennas]
    var sum: Reals = [0; lanes]
    for member in 0..member_count {
      invariant every k in 0..lanes { 0 <= sum[k] <= member * most_delivered }

      proof member_is_short(members, member_count, shape, member, stream)
      ideal = members[(member * shape.streams + stream) * shape.antennas..][..shape.antennas]
      delivered = delivered_powers(ideal, sent)
      for k in 0..lanes { sum[k] = sum[k] +% delivered[k] }
    }

    for k in 0..lanes {
      total[k] = total[k] +% sum[k]
      weakest[k] = min(weakest[k], sum[k])
    }
  }

  Service { total, weakest }
}

inline fn delivered_powers(ideal: [Entries], sent: [Entries]) -> Reals {
  require ideal.size == sent.size
  proved require is_short_column(ideal) and is_short_column(sent)

  claim every k in 0..lanes { 0 <= result[k] <= most_delivered }

  overlap = inner_products(ideal, sent)
  var delivered: Reals = [0; lanes]
  for k in 0..lanes {
    proof vectors.partial_dot_is_small(numbers_in(ideal, k), numbers_in(sent, k), ideal.size)
    delivered[k] = squared_length(overlap.re[k], overlap.im[k])
  }

  delivered
}

// From parts with 28 bits after the point.
inline fn squared_length(re: i32, im: i32) -> i32 {
  proved require -most_power <= re <= most_power and -most_power <= im <= most_power

  claim result == ((re >> 14) * (re >> 14) + (im >> 14) * (im >> 14)) >> 12
  claim 0 <= result <= most_delivered

  ((re >> 14) *% (re >> 14) +% (im >> 14) *% (im >> 14)) >> 12
}
