// The Gram-Schmidt process in fixed point, for one column at a time.

import ./fixed_point { working_one }
import ./layout { max_antennas }

part proofs/gram_schmidt

// One antenna's share of a column, with 15 bits after the point.
internal data Component { re: i32 = 0, im: i32 = 0 }

// It's padded with zeros.
internal type Column = [Component; max_antennas]

// A column of unit length, but for rounding, which never makes it longer.
internal type Unit { internal readonly entries: Column }
  claim have_parts_within(@entries, working_one) and power_of(@entries) <= 1 << 30

// No part of a column is larger than this, even with eight directions taken out of it.
const largest_part = 1 << 24

internal fn Unit.along(column: Column) -> Unit {
  proved require have_parts_within(column, largest_part)

  length = root_above(power(column))
  var entries: Column = [Component {}; max_antennas]
  for i, x in column {
    invariant power_of(entries[..i]) * (length * length) <= power_of(column[..i]) << 30

    proof part_is_within(column, i, length)
    entries[i] = Component { re: scaled(x.re, length), im: scaled(x.im, length) }
  }

  Unit { entries }
}

fn scaled(part: i32, length: Int) -> i32 {
  proved require 0 < length and -length <= part <= length

  claim -working_one <= result <= working_one
  claim result * result * (length * length) <= (part * part) << 30

  quotient = Int(part) * working_one / length
  proof square_grows(quotient * length, part << 15)
  i32(quotient)
}

// The least positive number whose square is at least `square`. `isqrt` would need floating point.
fn root_above(square: Int) -> Int {
  proved require square <= 1 << 52

  claim 0 < result <= 1 << 26 and square <= result * result

  var root = 1 << 26
  for bit in reverse 0..26 {
    invariant 1 << bit <= root <= 1 << 26 and square <= root * root

    smaller = root - (1 << bit)
    if smaller * smaller >= square { root = smaller }
  }

  root
}

fn power(column: Column) -> Int {
  proved require have_parts_within(column, largest_part)

  claim result == power_of(column) and result <= 1 << 52

  var total = 0
  for i, x in column {
    invariant total == power_of(column[..i]) and 0 <= total <= i << 49

    total += x.power()
  }

  total
}

internal fn Component.power(self) -> Int {
  proved require @is_within(largest_part)

  claim result == @re * @re + @im * @im and 0 <= result <= 1 << 49

  Int(@re) * @re + Int(@im) * @im
}

// The inner product, with `self` conjugated.
internal fn Unit.overlap(self, other: Unit) -> Component {
  claim result.is_within(1 << 19)

  var re = 0, im = 0
  for i, x in @entries {
    invariant re.abs() <= i << 31 and im.abs() <= i << 31

    y = other.entries[i]
    re += Int(x.re) * y.re + Int(x.im) * y.im
    im += Int(x.re) * y.im - Int(x.im) * y.re
  }

  Component { re: rounded(re), im: rounded(im) }
}

// The direction of what's left once those that are `taken` are taken out, or none if that's
// shorter than `least`.
internal fn Unit.direction_left(self, taken: [Unit?], least: u16) -> Unit? {
  require taken.size <= max_antennas

  rest = @remainder(taken)
  if power(rest) < Int(least) * least { return none }

  // Lengthening it magnifies its rounding, so the directions are taken out once more.
  Unit.along(Unit.along(rest).remainder(taken))
}

internal fn Unit.remainder(self, taken: [Unit?]) -> Column {
  require taken.size <= max_antennas

  claim have_parts_within(result, largest_part)

  var rest = copy @entries
  for done, each in taken {
    invariant have_parts_within(rest, working_one + (done << 20))

    direction = each else continue
    share = direction.overlap(self)
    for i, x in direction.entries {
      part = product(x, share)
      rest[i] = Component { re: rest[i].re - part.re, im: rest[i].im - part.im }
    }
  }

  rest
}

fn product(x: Component, share: Component) -> Component {
  proved require x.is_within(working_one) and share.is_within(1 << 19)

  claim result.is_within(1 << 20)

  Component {
    re: rounded(Int(x.re) * share.re - Int(x.im) * share.im),
    im: rounded(Int(x.re) * share.im + Int(x.im) * share.re),
  }
}

// From 30 bits after the point to 15.
fn rounded(wide: Int) -> i32 {
  proved require wide.abs() <= 1 << 35

  i32((wide + (1 << 14)) >> 15)
}
