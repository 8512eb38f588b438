// Inequalities about lengths and inner products.

part of vectors

pub proof fn square_is_not_negative(x: Int) { claim x * x >= 0 }

pub proof fn parts_are_within(a: Number, most: Int) {
  require a.is_within(most)

  claim a.has_parts_within(most)
}

pub proof fn product_is_within(a: Number, b: Number, most_a: Int, most_b: Int) {
  require a.is_within(most_a), b.is_within(most_b)

  claim a.overlap(b).is_within(most_a * most_b) and a.times(b).is_within(most_a * most_b)

  prove a.overlap(b).power() == a.power() * b.power()
  prove a.times(b).power() == a.power() * b.power()
}

// The triangle inequality.
pub proof fn sum_is_within(a: Number, b: Number, most_a: Int, most_b: Int) {
  require a.is_within(most_a), b.is_within(most_b)

  claim a.plus(b).is_within(most_a + most_b)

  product_is_within(a, b, most_a, most_b)
  parts_are_within(a.overlap(b), most_a * most_b)
}

// Each entry adds to a vector's squared length.
pub proof fn power_grows(a: [Number], count: Int) {
  require 0 <= count <= a.size

  claim dot_of_first(a, a, count).re >= 0
  claim every j in 0..count { a[j].power() <= dot_of_first(a, a, count).re }
  claim every j in 0..count {
    every i in 0..j { a[i].power() + a[j].power() <= dot_of_first(a, a, count).re }
  }

  if count > 0 { power_grows(a, count - 1) }
}

// The Cauchy-Schwarz inequality.
pub proof fn dot_is_at_most_powers(a: [Number], b: [Number]) {
  require a.size == b.size

  claim dot(a, b).power() <= power(a) * power(b)

  power_grows(a, a.size)
  power_grows(b, b.size)
  (p, q, g) = (power(a), power(b), dot(a, b).power())
  if q > 0 {
    remainder_has_power(a, b, a.size, q, dot(a, b))

    // That's the inequality, multiplied by `q`.
    prove q * g <= q * (p * q)
  } else {
    remainder_has_power(a, b, a.size, 1, dot(a, b).scaled(p + 1))

    // Only an inner product of 0 can meet this.
    prove p >= 2 * (p + 1) * g
  }
}

// The squared length of `scale a - conjugate(share) b` isn't negative.
proof fn remainder_has_power(a: [Number], b: [Number], count: Int, scale: Int, share: Number) {
  require count <= a.size, count <= b.size

  claim scale * scale * dot_of_first(a, a, count).re + share.power() * dot_of_first(b, b, count).re
    >= 2 * scale * share.overlap(dot_of_first(a, b, count)).re

  if count > 0 {
    remainder_has_power(a, b, count - 1, scale, share)
    last = a[count - 1].scaled(scale).minus(share.overlap(b[count - 1]))
    square_is_not_negative(last.re)
    square_is_not_negative(last.im)
  }
}

pub proof fn dot_is_within(a: [Number], b: [Number], most_a: Int, most_b: Int) {
  require a.size == b.size, most_a >= 0, most_b >= 0
  require power(a) <= most_a * most_a, power(b) <= most_b * most_b

  claim dot(a, b).is_within(most_a * most_b)

  dot_is_at_most_powers(a, b)
  power_grows(a, a.size)
}

// Whether `rounded` is `exact` divided by `scale`, and rounded to a nearest whole number.
pub spec fn is_rounding(rounded: [Number], exact: [Number], scale: Int) -> Bool {
  rounded.size == exact.size and every i in 0..exact.size {
    rounded[i].scaled(scale).minus(exact[i]).has_parts_within(scale / 2)
  }
}

// Rounding moves each of two vectors by at most `error`, and so can't move their inner product far.
pub proof fn rounding_moves_dot(
  a: [Number],
  b: [Number],
  rounded_a: [Number],
  rounded_b: [Number],
  scale: Int,
  length: Int,
  error: Int,
) {
  require a.size == b.size, is_rounding(rounded_a, a, scale), is_rounding(rounded_b, b, scale)
  require length >= 0, power(a) <= length * length, power(b) <= length * length
  require error >= 0, a.size * 2 * (scale / 2) * (scale / 2) <= error * error

  claim dot(rounded_a, rounded_b)
    .scaled(scale * scale)
    .minus(dot(a, b))
    .is_within(2 * length * error + error * error)

  e = range_list(0, a.size).map(i => rounded_a[i].scaled(scale).minus(a[i]))
  f = range_list(0, a.size).map(i => rounded_b[i].scaled(scale).minus(b[i]))
  power_of_small_parts(e, a.size, scale / 2)
  power_of_small_parts(f, a.size, scale / 2)
  dot_of_sums(a, b, e, f, rounded_a, rounded_b, scale, a.size)
  dot_is_within(a, f, length, error)
  dot_is_within(e, b, error, length)
  sum_is_within(dot(a, f).plus(dot(e, b)), dot(e, f), 2 * length * error, error * error)
}

proof fn power_of_small_parts(a: [Number], count: Int, most: Int) {
  require 0 <= count <= a.size, every i in 0..a.size { a[i].has_parts_within(most) }

  claim dot_of_first(a, a, count).re <= count * 2 * most * most

  if count > 0 { power_of_small_parts(a, count - 1, most) }
}

// The inner product of a + e and b + f, which are `scale` times c and d.
proof fn dot_of_sums(
  a: [Number],
  b: [Number],
  e: [Number],
  f: [Number],
  c: [Number],
  d: [Number],
  scale: Int,
  count: Int,
) {
  require 0 <= count <= a.size, a.size == b.size == e.size == f.size == c.size == d.size
  require every i in 0..a.size {
    e[i] == c[i].scaled(scale).minus(a[i]) and f[i] == d[i].scaled(scale).minus(b[i])
  }

  claim dot_of_first(c, d, count).scaled(scale * scale).minus(dot_of_first(a, b, count))
    == dot_of_first(a, f, count).plus(dot_of_first(e, b, count)).plus(dot_of_first(e, f, count))

  if count > 0 { dot_of_sums(a, b, e, f, c, d, scale, count - 1) }
}

// Replacing one entry of each vector changes one term of their inner product.
pub proof fn replacing_moves_dot(
  a: [Number],
  b: [Number],
  at: Int,
  x: Number,
  y: Number,
  count: Int,
) {
  require 0 <= at < a.size, count <= a.size, a.size == b.size

  claim dot_of_first(a.with_item_at(at, x), b.with_item_at(at, y), count)
    == if at < count {
      dot_of_first(a, b, count).plus(x.overlap(y)).minus(a[at].overlap(b[at]))
    } else {
      dot_of_first(a, b, count)
    }

  if count > 0 { replacing_moves_dot(a, b, at, x, y, count - 1) }
}

// No partial sum of an inner product is larger than the mean of the two squared lengths.
pub proof fn partial_dot_is_small(a: [Number], b: [Number], count: Int) {
  require 0 <= count <= a.size, a.size == b.size

  claim dot_of_first(a, b, count).scaled(2).has_parts_within(power(a) + power(b))

  remainder_has_power(a, b, count, 1, Number { re: 1, im: 0 })
  remainder_has_power(a, b, count, 1, Number { re: -1, im: 0 })
  remainder_has_power(a, b, count, 1, Number { re: 0, im: 1 })
  remainder_has_power(a, b, count, 1, Number { re: 0, im: -1 })
  partial_power_is_smaller(a, count, a.size)
  partial_power_is_smaller(b, count, b.size)
}

pub proof fn partial_power_is_smaller(a: [Number], count: Int, more: Int) {
  require 0 <= count <= more <= a.size

  claim dot_of_first(a, a, count).re <= dot_of_first(a, a, more).re

  if count < more { partial_power_is_smaller(a, count, more - 1) }
}

pub proof fn dot_with_zeros(a: [Number], b: [Number], count: Int) {
  require every x in a { x == zero() }

  claim dot_of_first(a, b, count) == zero()

  if count > 0 { dot_with_zeros(a, b, count - 1) }
}

pub proof fn entries_are_within(a: [Number], at: Int, most: Int) {
  require 0 <= at < a.size, most >= 0, power(a) <= most * most

  claim a[at].has_parts_within(most)

  power_grows(a, a.size)
}
