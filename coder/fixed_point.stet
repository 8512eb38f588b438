// Fixed-point arithmetic on many numbers side by side, one in each lane of a vector.
//
// The wrapping operators on lengths and parts are there so that the loops become vector
// instructions. Each function that uses them claims the exact answer, or is proved to stay in
// range. Angles are meant to wrap.

import math { tau }
import ./model { is_turn, phased, table_error }
import ./vectors { Number, product_is_within }

part proofs/fixed_point

internal const lanes = 16
internal type Lane = Int where 0 <= it < lanes

// Numbers with 15 bits after the point.
internal type Reals = [i32; lanes]

const fraction_bits = 15
internal const working_one: i32 = 1 << fraction_bits

internal data Complexes { re: Reals = [0; lanes], im: Reals = [0; lanes] }

internal spec fn Complexes.lane(self, k: Lane) -> Number { Number { re: @re[k], im: @im[k] } }

// Angles, in which a whole turn is 2^32.
internal type Angles = [u32; lanes]

internal const quarter_turn: u32 = 1 << 30

// The longest point that can be turned or measured, which is 1.83.
internal const longest_point = 60_000

// Returns the point (x, y), turned by the angle that has this cosine and sine.
internal inline fn turn(x: i32, y: i32, cos: i32, sin: i32) -> (i32, i32) {
  spec point = Number { re: x, im: y }
  spec angle = Number { re: cos, im: sin }
  proved require point.is_within(longest_point) and is_near_turn(angle)

  claim Number { re: result.0, im: result.1 } == phased(point, angle)

  proof turned_point_fits(point, angle)
  (round_product(x *% cos -% y *% sin), round_product(x *% sin +% y *% cos))
}

// Brings a product back to 15 bits after the point.
internal inline fn round_product(product: i32) -> i32 {
  (product +% (working_one / 2)) >> fraction_bits
}

// The table covers a quarter turn. It holds the middle of every step that a report can name, so
// those need no rounding. The lookups aren't vectorized, so one word has both the cosine, in its
// low half, and the sine.
const table_bits = 10
const table_size = 1 << table_bits

// The tolerance rests on this rule. The build checks it for each entry.
type CosineAndSine = u32 where is_nearly_unit(Int(it & 0xffff), Int(it >> 16))

fn is_nearly_unit(cos: Int, sin: Int) -> Bool {
  0 <= cos <= working_one
    and 0 <= sin <= working_one
    and (cos * cos + sin * sin - (1 << 30)).abs() <= table_error
}

const cosines_and_sines = make_cosines_and_sines() else panic("an entry is out of range")

fn make_cosines_and_sines() -> [CosineAndSine; table_size]? {
  var words: [CosineAndSine; table_size] = [u32(working_one); table_size]
  for i in 0..table_size {
    radians = tau / 4.0 * F64(i) / F64(table_size)
    (cos, sin) = (radians.cos() * F64(working_one), radians.sin() * F64(working_one))
    (low, high) = (try u16.of(try nearest(cos)), try u16.of(try nearest(sin)))
    words[i] = try CosineAndSine.of(u32(low) | (u32(high) << 16))
  }

  words
}

fn nearest(x: F64) -> Int? { x.round().to_int() }

// The cosine + i sine of `step` 4096ths of a turn.
internal spec fn turn_at(step: Int) -> Number {
  opaque

  claim is_turn(result)

  word = cosines_and_sines[step.floor_mod(table_size)]
  (cos, sin) = (Int(word & 0xffff), Int(word >> 16))
  match step.floor_div(table_size).floor_mod(4) {
    0 => Number { re: cos, im: sin }
    1 => Number { re: -sin, im: cos }
    2 => Number { re: -cos, im: -sin }
    else => Number { re: sin, im: -cos }
  }
}

internal spec fn nearest_step(angle: u32) -> Int { (angle + (1 << 19)) / (1 << 20) % 4096 }

internal data Turns { cos: Reals, sin: Reals }

internal spec fn Turns.lane(self, k: Lane) -> Number { Number { re: @cos[k], im: @sin[k] } }

// Returns the cosines and sines of the nearest 4096th of a turn.
internal inline fn turns(angles: Angles) -> Turns {
  claim every k in 0..lanes { result.lane(k) == turn_at(nearest_step(angles[k])) }

  var steps = [u32(0); lanes], words = [u32(0); lanes]
  for k in 0..lanes {
    steps[k] = (angles[k] +% (1 << (29 - table_bits))) >> (30 - table_bits)
  }

  for k in 0..lanes { words[k] = cosines_and_sines[steps[k] % table_size] }

  var cos: Reals = [0; lanes], sin: Reals = [0; lanes]
  for k in 0..lanes {
    (low, high) = (i32(words[k] & 0xffff), i32(words[k] >> 16))
    (has_quarter, has_half) = ((steps[k] & table_size) != 0, (steps[k] & (2 * table_size)) != 0)
    (x, y) = (if has_quarter { -high } else { low }, if has_quarter { low } else { high })
    cos[k] = if has_half { -x } else { x }
    sin[k] = if has_half { -y } else { y }
  }

  Turns { cos, sin }
}

// Returns the cosines and sines of the angles themselves. The table's nearest can be 0.044 degrees
// away, so this goes the rest of the way along its tangent.
internal inline fn fine_turns(angles: Angles) -> Turns {
  claim every k in 0..lanes { is_near_turn(result.lane(k)) }

  coarse = turns(angles)
  var cos: Reals = [0; lanes], sin: Reals = [0; lanes]
  for k in 0..lanes {
    // In radians, with 25 bits after the point, as 201 / 32 is very nearly tau.
    rest = ((i32.wrap(angles[k] <<% (table_bits + 2)) >> (table_bits + 2)) *% 201) >> 12
    (cos[k], sin[k]) = nudged(coarse.cos[k], coarse.sin[k], rest)
  }

  Turns { cos, sin }
}

inline fn nudged(cos: i32, sin: i32, radians: i32) -> (i32, i32) {
  proved require is_turn(Number { re: cos, im: sin }) and -25_728 <= radians <= 25_728

  claim result.0 == cos - ((sin * radians + (1 << 24)) >> 25)
    and result.1 == sin + ((cos * radians + (1 << 24)) >> 25)
  claim is_near_turn(Number { re: result.0, im: result.1 })

  proof nudge_stays_near(cos, sin, radians)
  (cos -% ((sin *% radians +% (1 << 24)) >> 25), sin +% ((cos *% radians +% (1 << 24)) >> 25))
}

// After this many steps an angle is within 2^-15 radians, which is as close as the parts are.
const cordic_steps = 16

const cordic_angles = make_cordic_angles() else panic("an angle is out of range")

fn make_cordic_angles() -> [u32; cordic_steps]? {
  var angles = [u32(0); cordic_steps]
  for step in 0..cordic_steps {
    angles[step] = try u32.of(try nearest((1.0 / F64(1 << step)).atan() / tau * F64(1 << 32)))
  }

  angles
}

// The steps stretch a point 1.64676 times. This is the inverse, with 16 bits after the point.
const cordic_shrink: i32 = 39_797

// The steps work with 28 bits after the point, which leaves room for the stretch.
const cordic_scale: i32 = 1 << 13

internal data Polars { length: Reals, angle: Angles }

// Finds each point's length and angle by CORDIC, which turns it toward the x axis in ever smaller
// steps that need only shifts and sums. The angle of (0, 0) is arbitrary.
internal inline fn polars(xs: Reals, ys: Reals) -> Polars {
  spec points = Complexes { re: xs, im: ys }
  proved require every k in 0..lanes { points.lane(k).is_within(longest_point) }

  claim every k in 0..lanes { is_length_for(result.length[k], points.lane(k)) }

  var x: Reals = [0; lanes], y: Reals = [0; lanes], angle: Angles = [0; lanes]
  for k in 0..lanes {
    // The steps only add up to 99 degrees, so a point on the left starts with half a turn.
    (x[k], y[k]) = cordic_start(xs[k], ys[k])
    angle[k] = if xs[k] < 0 { 2 * quarter_turn } else { 0 }
  }

  for step in 0..cordic_steps {
    invariant every k in 0..lanes { is_stretched(x[k], y[k], points.lane(k), step) }

    step_angle = cordic_angles[step]
    for k in 0..lanes {
      proof step_stretches(x[k], y[k], points.lane(k), step)
      angle[k] = if y[k] < 0 { angle[k] -% step_angle } else { angle[k] +% step_angle }
      (x[k], y[k]) = cordic_step(x[k], y[k], step)
    }
  }

  var length: Reals = [0; lanes]
  for k in 0..lanes {
    proof shrinking_gives_length(x[k], y[k], points.lane(k))
    length[k] = cordic_length(x[k])
  }

  Polars { length, angle }
}

inline fn cordic_start(x: i32, y: i32) -> (i32, i32) {
  spec point = Number { re: x, im: y }
  proved require point.is_within(longest_point)

  claim Number { re: result.0, im: result.1 }
    == point.scaled(if x < 0 { -cordic_scale } else { cordic_scale })
  claim is_stretched(result.0, result.1, point, 0)

  scale = if x < 0 { -cordic_scale } else { cordic_scale }
  (x *% scale, y *% scale)
}

inline fn cordic_step(x: i32, y: i32, step: Size) -> (i32, i32) {
  require step < cordic_steps
  proved require Number { re: x, im: y }.has_parts_within(longest_stretched)

  claim Number { re: result.0, im: result.1 } == stepped(x, y, step)

  (dx, dy) = (y >> step, x >> step)
  (if y < 0 { x -% dx } else { x +% dx }, if y < 0 { y +% dy } else { y -% dy })
}

inline fn cordic_length(x: i32) -> i32 {
  proved require 0 <= x <= longest_stretched

  claim result == shrunk(x)

  round_product(((x +% cordic_scale) >> 14) *% cordic_shrink)
}
