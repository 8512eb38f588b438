// Averages the members of up to 16 groups, with one group in each lane.

import ./columns { are_short_columns, inner_products, is_short_column, most_power, numbers_in }
import ./fixed_point { Complexes, Lane, Reals, lanes, round_product, working_one }
import ./layout { Group, Shape }
import ./matrices { Entries, parts, unpacked }
import ./members { are_padded, member_is_short, size_of }
import ./model { rounded }
import ./rotations { column_in, has_columns_within, longest_mean }
import ./vectors { Number, dot, dot_of_first, power, zero }

part proofs/average

// Averages each column over a group's members. Their phases are arbitrary and would cancel, so each
// is first multiplied by its inner product with the typical member's column, which lines it up with
// that one. This is a step of the power method, toward the direction that loses the least.
internal simd fn average(
  shape: Shape,
  members: [Entries],
  member_count: Size,
  groups: [Group],
  typical: [Entries],
) -> List<Complexes> {
  require groups.size <= lanes,
    member_count <= 64,
    members.size == member_count * shape.entry_count(),
    typical.size == shape.entry_count()
  proved require are_short_columns(members, shape)
    and are_short_columns(typical, shape)
    and are_padded(members, member_count, shape, groups)

  claim result.size == shape.entry_count() and has_columns_within(result, shape, longest_mean)

  // Each term is divided by its group's size, so that a sum stays near 1.
  var portion: Reals = [0; lanes]
  for lane, group in groups {
    invariant every k in 0..lanes {
      portion[k] == if k < lane { portion_of(groups, k) } else { 0 }
    }

    portion[lane] = working_one / i32(group.size())
  }

  var mean = List.filled(shape.entry_count(), Complexes {})
  proof zeros_are_bounded(mean, shape, groups)
  for member in 0..member_count {
    invariant are_sums_bounded(mean, shape, groups, member, 0)

    for stream in 0..shape.streams {
      invariant are_sums_bounded(mean, shape, groups, member, stream)

      proof member_is_short(members, member_count, shape, member, stream)
      proof member_is_short(typical, 1, shape, 0, stream)
      column = members[(member * shape.streams + stream) * shape.antennas..][..shape.antennas]
      guide = typical[stream * shape.antennas..][..shape.antennas]
      weight = weights(column, guide, portion)

      spec before = mean
      prove every k in 0..lanes {
        power(
          plus_weighted(column_in(mean, shape, stream, k), numbers_in(column, k), weight.lane(k))
        ) <= square(longest_sum_after(groups, k, member + 1))
      } by {
        term_keeps_sum_bounded(
          column_in(mean, shape, stream, k),
          numbers_in(column, k),
          numbers_in(guide, k),
          groups,
          k,
          member,
        )
      }

      add_weighted(shape, edit mean, stream, column, weight)
    }
  }

  spec sums = mean
  proof sums_are_short(sums, shape, groups, member_count)
  for i in 0..mean.size {
    invariant every j in 0..mean.size {
      if j < i {
        every k in 0..lanes { mean[j].lane(k) == rounded(sums[j].lane(k).scaled(2), 15) }
      } else {
        mean[j] == sums[j]
      }
    }

    mean[i] = rounded_sum(mean[i])
  }

  proof means_are_short(sums, mean, shape)
  mean
}

// A column's inner product with `guide`, times `portion`, with 15 bits after the point.
inline fn weights(column: [Entries], guide: [Entries], portion: Reals) -> Complexes {
  require column.size == guide.size
  proved require is_short_column(column)
    and is_short_column(guide)
    and every k in 0..lanes { 0 <= portion[k] <= working_one }

  claim every k in 0..lanes {
    result.lane(k) == weight_of(dot(numbers_in(column, k), numbers_in(guide, k)), portion[k])
  }

  overlap = inner_products(column, guide)
  var weight = Complexes {}
  for k in 0..lanes {
    proof vectors.partial_dot_is_small(numbers_in(column, k), numbers_in(guide, k), column.size)
    weight.re[k] = part_of_weight(overlap.re[k], portion[k])
    weight.im[k] = part_of_weight(overlap.im[k], portion[k])
  }

  weight
}

inline fn part_of_weight(overlap: i32, portion: i32) -> i32 {
  proved require -most_power <= overlap <= most_power and 0 <= portion <= working_one

  claim result == ((overlap >> 13) * portion + (1 << 14)) >> 15

  round_product((overlap >> 13) *% portion)
}

// Adds `weight` times `column` to one column of `sums`, which has 29 bits after the point.
inline fn add_weighted(
  shape: Shape,
  edit sums: [Complexes],
  stream: Size,
  column: [Entries],
  weight: Complexes,
) {
  require sums.size == shape.entry_count(), stream < shape.streams, column.size == shape.antennas
  proved require every k in 0..lanes {
    power(plus_weighted(column_in(sums, shape, stream, k), numbers_in(column, k), weight.lane(k)))
      <= square(longest_sum)
  }

  claim every s in 0..shape.streams {
    every k in 0..lanes {
      column_in(sums, shape, s, k)
        == if s == stream {
          plus_weighted(column_in(old sums, shape, s, k), numbers_in(column, k), weight.lane(k))
        } else {
          column_in(old sums, shape, s, k)
        }
    }
  }

  start = stream * shape.antennas
  for i, entries in column {
    prove every k in 0..lanes {
      sums[start + i].lane(k)
        .plus(unpacked(entries[k]).number().times(weight.lane(k)))
        .has_parts_within(longest_sum)
    } by {
      vectors.entries_are_within(
        plus_weighted(column_in(old sums, shape, stream, k), numbers_in(column, k), weight.lane(k)),
        i,
        longest_sum,
      )
    }

    sums[start + i] = with_term(sums[start + i], entries, weight)
  }

  proof one_column_is_added(old sums, sums, shape, stream, column, weight)
}

inline fn with_term(sum: Complexes, entries: Entries, weight: Complexes) -> Complexes {
  proved require every k in 0..lanes {
    sum.lane(k)
      .plus(unpacked(entries[k]).number().times(weight.lane(k)))
      .has_parts_within(longest_sum)
  }

  claim every k in 0..lanes {
    result.lane(k) == sum.lane(k).plus(unpacked(entries[k]).number().times(weight.lane(k)))
  }

  var total = Complexes {}
  for k in 0..lanes {
    (re, im) = parts(entries[k])
    total.re[k] = sum.re[k] +% re *% weight.re[k] -% im *% weight.im[k]
    total.im[k] = sum.im[k] +% re *% weight.im[k] +% im *% weight.re[k]
  }

  total
}

// From 29 bits after the point to 15.
inline fn rounded_sum(sum: Complexes) -> Complexes {
  proved require every k in 0..lanes { sum.lane(k).has_parts_within(longest_sum) }

  claim every k in 0..lanes { result.lane(k) == rounded(sum.lane(k).scaled(2), 15) }

  var mean = Complexes {}
  for k in 0..lanes {
    mean.re[k] = round_product(sum.re[k] *% 2)
    mean.im[k] = round_product(sum.im[k] *% 2)
  }

  mean
}
