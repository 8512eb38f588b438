// Finds the lanes whose matrices have two columns that overlap by more than 1/8. In the others,
// every column has over a third of its length outside the rest, so none is anywhere near a repeat.

import ./fixed_point { Complexes, Lane, Reals, lanes }
import ./layout { Shape, max_antennas }
import ./matrices { Entries, parts }
import ./rotations { longest_mean }
import ./vectors { Number }

// An entry of 16 matrices without its lowest 3 bits, so that a column's products add up in 32 bits.
// That leaves a mean 12 bits after the point, and a member 11. The scale doesn't matter, as an
// overlap is only compared with the lengths of the same two columns.
data Rough { re: Reals = [0; lanes], im: Reals = [0; lanes] }

const dropped_bits = 3
const largest_rough = 1 << 13

internal simd fn overlaps_in_mean(shape: Shape, mean: [Complexes]) -> [Bool; lanes] {
  require mean.size == shape.entry_count()
  proved require have_small_parts(mean)

  var matrix = List.filled(mean.size, Rough {})
  for i, entry in mean { matrix[i] = rough_mean(entry) }

  find_overlaps(shape, matrix)
}

// A lane counts if any of its members has an overlap.
internal simd fn overlaps_in_members(shape: Shape, members: [Entries]) -> [Bool; lanes] {
  size = shape.entry_count()
  var found = [false; lanes], matrix = List.filled(size, Rough {})
  for member in 0..members.size / size {
    invariant are_small(matrix)

    for i, entries in members[member * size..][..size] { matrix[i] = rough_member(entries) }

    overlaps = find_overlaps(shape, matrix)
    for k in 0..lanes { found[k] = found[k] or overlaps[k] }
  }

  found
}

inline fn rough_mean(entry: Complexes) -> Rough {
  proved require every k in 0..lanes { entry.lane(k).has_parts_within(longest_mean) }

  claim result.is_small()

  var rough = Rough {}
  for k in 0..lanes {
    (rough.re[k], rough.im[k]) = (entry.re[k] >> dropped_bits, entry.im[k] >> dropped_bits)
  }

  rough
}

inline fn rough_member(entries: Entries) -> Rough {
  claim result.is_small()

  var rough = Rough {}
  for k in 0..lanes {
    (re, im) = parts(entries[k])
    (rough.re[k], rough.im[k]) = (re >> dropped_bits, im >> dropped_bits)
  }

  rough
}

simd fn find_overlaps(shape: Shape, matrix: [Rough]) -> [Bool; lanes] {
  require matrix.size == shape.entry_count()
  proved require are_small(matrix)

  var found = [false; lanes], powers = [[i32(0); lanes]; max_antennas]
  for stream in 0..shape.streams {
    column = matrix[stream * shape.antennas..][..shape.antennas]
    powers[stream] = rough_products(column, column).0
    for earlier in 0..stream {
      (re, im) = rough_products(matrix[earlier * shape.antennas..][..shape.antennas], column)
      for k in 0..lanes {
        shared = Int(re[k]) * re[k] + Int(im[k]) * im[k]
        possible = Int(powers[earlier][k]) * powers[stream][k]
        found[k] = found[k] or shared > possible >> 6
      }
    }
  }

  found
}

// The real and imaginary parts of two columns' inner product.
inline fn rough_products(a: [Rough], b: [Rough]) -> (Reals, Reals) {
  require a.size == b.size, a.size <= max_antennas
  proved require are_small(a) and are_small(b)

  claim every k in 0..lanes {
    Number { re: result.0[k], im: result.1[k] }.has_parts_within(1 << 30)
  }

  var re: Reals = [0; lanes], im: Reals = [0; lanes]
  for i in 0..a.size {
    invariant every k in 0..lanes { Number { re: re[k], im: im[k] }.has_parts_within(i << 27) }

    for k in 0..lanes {
      re[k] = re[k] +% (product(a[i].re[k], b[i].re[k]) +% product(a[i].im[k], b[i].im[k]))
      im[k] = im[k] +% (product(a[i].re[k], b[i].im[k]) -% product(a[i].im[k], b[i].re[k]))
    }
  }

  (re, im)
}

inline fn product(a: i32, b: i32) -> i32 {
  proved require -largest_rough <= a <= largest_rough and -largest_rough <= b <= largest_rough

  claim result == a * b and -(1 << 26) <= result <= 1 << 26

  a *% b
}

// The rest of this file is only for claims.

internal spec fn have_small_parts(entries: [Complexes]) -> Bool {
  every entry in entries {
    every k in 0..lanes { entry.lane(k).has_parts_within(longest_mean) }
  }
}

spec fn Rough.is_small(self) -> Bool {
  every k in 0..lanes {
    Number { re: @re[k], im: @im[k] }.has_parts_within(largest_rough)
  }
}

spec fn are_small(entries: [Rough]) -> Bool {
  every entry in entries { entry.is_small() }
}
