// Why none of the sums wraps as a group's mean is found.

part of average

// The longest that a member's column can be, with 14 bits after the point, and a sum's, with 29.
const longest_member = 16_889
const longest_sum = 49 * 1024 * longest_member

spec fn square(x: Int) -> Int { x * x }

spec fn portion_of(groups: [Group], k: Lane) -> Int {
  claim 0 <= result <= working_one

  if k < groups.size { working_one / size_of(groups, k) } else { 0 }
}

spec fn weight_of(overlap: Number, portion: Int) -> Number {
  rounded(Number { re: overlap.re >> 13, im: overlap.im >> 13 }.scaled(portion), 15)
}

spec fn longest_weight(portion: Int) -> Int { 49 * portion / 32 }

// The longest that a lane's sum can be after `count` members.
spec fn longest_sum_after(groups: [Group], k: Lane, count: Size) -> Int {
  opaque

  claim 0 <= result <= longest_sum

  (size, portion) = (size_of(groups, k), portion_of(groups, k))
  proof product_grows(min(count, size), 32 * longest_weight(portion), size, 49 * portion)
  min(count, size) * longest_weight(portion) * longest_member
}

// The sums have `count` members in them, and one more in their first `more` columns.
spec fn are_sums_bounded(
  sums: [Complexes],
  shape: Shape,
  groups: [Group],
  count: Size,
  more: Int,
) -> Bool {
  count <= 64 and every stream in 0..shape.streams {
    every k in 0..lanes {
      power(column_in(sums, shape, stream, k))
        <= square(longest_sum_after(groups, k, if stream < more { count + 1 } else { count }))
    }
  }
}

spec fn plus_weighted(sum: [Number], column: [Number], weight: Number) -> [Number] {
  claim result.size == sum.size

  range_list(0, sum.size).map(i => sum[i].plus((column.get(i) else zero()).times(weight)))
}

spec fn are_added(
  before: [Complexes],
  after: [Complexes],
  start: Int,
  column: [Entries],
  weight: Complexes,
) -> Bool {
  after.size == before.size and every i in 0..after.size {
    if start <= i < start + column.size {
      every k in 0..lanes {
        after[i].lane(k)
          == before[i].lane(k).plus(unpacked(column[i - start][k]).number().times(weight.lane(k)))
      }
    } else {
      after[i] == before[i]
    }
  }
}

proof fn one_column_is_added(
  before: [Complexes],
  after: [Complexes],
  shape: Shape,
  stream: Size,
  column: [Entries],
  weight: Complexes,
) {
  require before.size == shape.entry_count(), stream < shape.streams, column.size == shape.antennas
  require are_added(before, after, stream * shape.antennas, column, weight)

  claim every s in 0..shape.streams {
    every k in 0..lanes {
      column_in(after, shape, s, k)
        == if s == stream {
          plus_weighted(column_in(before, shape, s, k), numbers_in(column, k), weight.lane(k))
        } else {
          column_in(before, shape, s, k)
        }
    }
  }
}

proof fn zeros_are_bounded(sums: [Complexes], shape: Shape, groups: [Group]) {
  require every sum in sums { sum == Complexes {} }

  claim are_sums_bounded(sums, shape, groups, 0, 0)

  prove every stream in 0..shape.streams {
    every k in 0..lanes { power(column_in(sums, shape, stream, k)) == 0 }
  } by {
    vectors.dot_with_zeros(
      column_in(sums, shape, stream, k),
      column_in(sums, shape, stream, k),
      shape.antennas,
    )
  }
}

proof fn term_keeps_sum_bounded(
  sum: [Number],
  column: [Number],
  guide: [Number],
  groups: [Group],
  k: Lane,
  member: Size,
) {
  require sum.size == column.size == guide.size, member < 64, size_of(groups, k) <= 64
  require power(sum) <= square(longest_sum_after(groups, k, member)),
    max(power(column), power(guide)) <= most_power
  require member < size_of(groups, k) or every x in column { x == zero() }

  claim power(plus_weighted(sum, column, weight_of(dot(column, guide), portion_of(groups, k))))
    <= square(longest_sum_after(groups, k, member + 1))

  portion = portion_of(groups, k)
  weight = weight_of(dot(column, guide), portion)
  if member < size_of(groups, k) {
    vectors.partial_dot_is_small(column, guide, column.size)
    weight_is_short(dot(column, guide), portion)
    weighted_sum_is_short(
      sum,
      column,
      weight,
      longest_sum_after(groups, k, member),
      longest_weight(portion),
    )
  } else {
    prove plus_weighted(sum, column, weight) == sum
  }
}

proof fn weight_is_short(overlap: Number, portion: Int) {
  require overlap.has_parts_within(most_power), 512 <= portion

  claim weight_of(overlap, portion).is_within(longest_weight(portion))

  (weight, most) = (weight_of(overlap, portion), 17 * portion / 16 + 2)
  prove weight.has_parts_within(most)
  product_grows(17 * most, 17 * most, 12 * longest_weight(portion), 12 * longest_weight(portion))
}

// The triangle inequality, for vectors.
proof fn weighted_sum_is_short(
  sum: [Number],
  column: [Number],
  weight: Number,
  most_sum: Int,
  most_weight: Int,
) {
  require sum.size == column.size, most_sum >= 0, power(sum) <= square(most_sum)
  require power(column) <= most_power, weight.is_within(most_weight)

  claim power(plus_weighted(sum, column, weight)) <= square(most_sum + most_weight * longest_member)

  power_of_weighted_sum(sum, column, weight, sum.size)
  vectors.dot_is_within(sum, column, most_sum, longest_member)
  vectors.product_is_within(dot(sum, column), weight, most_sum * longest_member, most_weight)
  vectors.parts_are_within(dot(sum, column).times(weight), most_sum * longest_member * most_weight)
}

proof fn power_of_weighted_sum(sum: [Number], column: [Number], weight: Number, count: Size) {
  require count <= sum.size, sum.size == column.size

  spec total = plus_weighted(sum, column, weight)
  claim dot_of_first(total, total, count).re
    == dot_of_first(sum, sum, count).re
      + 2 * dot_of_first(sum, column, count).times(weight).re
      + weight.power() * dot_of_first(column, column, count).re

  if count > 0 {
    power_of_weighted_sum(sum, column, weight, count - 1)
    prove total[count - 1] == sum[count - 1].plus(column[count - 1].times(weight))
  }
}

proof fn sums_are_short(sums: [Complexes], shape: Shape, groups: [Group], count: Size) {
  require sums.size == shape.entry_count(), are_sums_bounded(sums, shape, groups, count, 0)

  claim has_columns_within(sums, shape, longest_sum)
  claim every i in 0..sums.size {
    every k in 0..lanes { sums[i].lane(k).has_parts_within(longest_sum) }
  }

  prove every i in 0..sums.size {
    every k in 0..lanes { sums[i].lane(k).has_parts_within(longest_sum) }
  } by {
    column = column_in(sums, shape, i / shape.antennas, k)
    vectors.entries_are_within(column, i % shape.antennas, longest_sum)
  }
}

proof fn means_are_short(sums: [Complexes], means: [Complexes], shape: Shape) {
  require sums.size == means.size == shape.entry_count(),
    has_columns_within(sums, shape, longest_sum)
  require every i in 0..sums.size {
    every k in 0..lanes { means[i].lane(k) == rounded(sums[i].lane(k).scaled(2), 15) }
  }

  claim has_columns_within(means, shape, longest_mean)

  prove every stream in 0..shape.streams {
    every k in 0..lanes {
      power(column_in(means, shape, stream, k)) <= longest_mean * longest_mean
    }
  } by {
    (sum, mean) = (column_in(sums, shape, stream, k), column_in(means, shape, stream, k))
    vectors.rounding_moves_dot(sum, sum, mean, mean, 1 << 14, longest_sum, 1 << 15)
    vectors.parts_are_within(
      dot(mean, mean).scaled(1 << 28).minus(dot(sum, sum)),
      (longest_sum << 16) + (1 << 30),
    )
  }
}
