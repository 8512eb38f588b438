// Why nothing wraps in a turn or in CORDIC's steps, and how much either can lengthen a point.

part of fixed_point

// The most that a turn or a measurement adds to a squared length, which is 0.001.
internal const most_added = 1 << 20

// Like `is_turn`, but with room for one more rounding.
internal spec fn is_near_turn(angle: Number) -> Bool {
  (angle.power() - (1 << 30)).abs() <= 1 << 17
}

proof fn nudge_stays_near(cos: Int, sin: Int, radians: Int) {
  require is_turn(Number { re: cos, im: sin }), -25_728 <= radians <= 25_728

  spec dx = (sin * radians + (1 << 24)) >> 25
  spec dy = (cos * radians + (1 << 24)) >> 25
  claim Number { re: cos, im: sin }.has_parts_within(32_768)
  claim is_near_turn(Number { re: cos - dx, im: sin + dy })

  // The nudge is perpendicular to the turn, but for its rounding.
  (x_error, y_error) = ((dx << 25) - sin * radians, (dy << 25) - cos * radians)
  product_is_small(sin, y_error, 32_768, 1 << 24)
  product_is_small(cos, x_error, 32_768, 1 << 24)
}

proof fn product_is_small(a: Int, b: Int, most_a: Int, most_b: Int) {
  require -most_a <= a <= most_a, -most_b <= b <= most_b

  claim -most_a * most_b <= a * b <= most_a * most_b
}

proof fn turned_point_fits(point: Number, angle: Number) {
  require point.is_within(longest_point), is_near_turn(angle)

  claim point.times(angle).has_parts_within(longest_point * 32_770)

  product_is_within(point, angle, longest_point, 32_770)
}

internal proof fn turn_adds_little(point: Number, angle: Number) {
  require point.is_within(longest_point), is_near_turn(angle)

  claim phased(point, angle).power() <= point.power() + most_added

  exact = point.times(angle)
  turned_point_fits(point, angle)
  prove exact.power() == point.power() * angle.power()
  nearby_square(phased(point, angle).re << 15, exact.re, 1 << 14, longest_point * 32_770)
  nearby_square(phased(point, angle).im << 15, exact.im, 1 << 14, longest_point * 32_770)
}

proof fn nearby_square(near: Int, x: Int, distance: Int, most: Int) {
  require -distance <= near - x <= distance, -most <= x <= most

  claim near * near <= x * x + 2 * distance * most + distance * distance
}

// Whether `length` is at most a little more than the point's.
internal spec fn is_length_for(length: Int, point: Number) -> Bool {
  0 <= length and length * length <= point.power() + most_added
}

// `longest_point`, once it has been scaled and stretched.
const longest_stretched = 820_000_000

// How many times the steps so far have multiplied a squared length, with the scale, rounded up.
const stretches = make_stretches()

fn make_stretches() -> [Int; cordic_steps + 1] {
  var factors = [1 << 26; cordic_steps + 1]
  for step in 0..cordic_steps {
    factors[step + 1] = factors[step] + factors[step].ceil_div(1 << (2 * step))
  }

  factors
}

// Whether (x, y) is no longer than `count` steps and their rounding can have made the point.
spec fn is_stretched(x: Int, y: Int, point: Number, count: Int) -> Bool {
  0 <= count <= cordic_steps
    and 0 <= x
    and x * x + y * y <= stretches[count] * (point.power() + 1024 * count)
}

spec fn stepped(x: Int, y: Int, step: Size) -> Number {
  if y < 0 {
    Number { re: x - (y >> step), im: y + (x >> step) }
  } else {
    Number { re: x + (y >> step), im: y - (x >> step) }
  }
}

spec fn shrunk(x: Int) -> Int {
  (((x + cordic_scale) >> 14) * cordic_shrink + (1 << 14)) >> 15
}

proof fn stretched_point_fits(x: Int, y: Int, point: Number, count: Int) {
  require point.is_within(longest_point), is_stretched(x, y, point, count)

  claim Number { re: x, im: y }.has_parts_within(longest_stretched)
}

proof fn step_stretches(x: Int, y: Int, point: Number, step: Int) {
  require 0 <= step < cordic_steps, point.is_within(longest_point), is_stretched(x, y, point, step)

  claim Number { re: x, im: y }.has_parts_within(longest_stretched)
  claim is_stretched(stepped(x, y, step).re, stepped(x, y, step).im, point, step + 1)

  stretched_point_fits(x, y, point, step)
  (next, scale) = (stepped(x, y, step), 1 << step)
  exact = Number { re: x, im: y }.times(Number { re: scale, im: if y < 0 { 1 } else { -1 } })
  prove exact.power() == (x * x + y * y) * (scale * scale + 1)
  prove next.re >= 0
    and next.scaled(scale).minus(exact).has_parts_within(scale)
    and exact.has_parts_within(2 * scale * longest_stretched)

  nearby_square(next.re * scale, exact.re, scale, 2 * scale * longest_stretched)
  nearby_square(next.im * scale, exact.im, scale, 2 * scale * longest_stretched)
}

proof fn shrinking_gives_length(x: Int, y: Int, point: Number) {
  require point.is_within(longest_point), is_stretched(x, y, point, cordic_steps)

  claim x <= longest_stretched and is_length_for(shrunk(x), point)

  stretched_point_fits(x, y, point, cordic_steps)
}
