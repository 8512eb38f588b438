// Inner products of 16 packed columns at a time, and the bound on length that keeps them exact.

import ./fixed_point { Complexes, Lane, Reals, lanes }
import ./layout { Shape }
import ./matrices { Complex, Entries, column_at, column_of, parts, unpacked }
import ./vectors { Number, dot, dot_of_first, power, zero }

// The exact inner product of two columns, with `a` conjugated. It has 28 bits after the point.
internal inline fn inner_products(a: [Entries], b: [Entries]) -> Complexes {
  require a.size == b.size
  proved require is_short_column(a) and is_short_column(b)

  claim every k in 0..lanes { result.lane(k) == dot(numbers_in(a, k), numbers_in(b, k)) }

  var re: Reals = [0; lanes], im: Reals = [0; lanes]
  for i in 0..a.size {
    invariant every k in 0..lanes {
      Number { re: re[k], im: im[k] } == dot_of_first(numbers_in(a, k), numbers_in(b, k), i)
    }

    for k in 0..lanes {
      invariant every j in 0..lanes {
        Number { re: re[j], im: im[j] }
          == dot_of_first(numbers_in(a, j), numbers_in(b, j), if j < k { i + 1 } else { i })
      }

      proof vectors.partial_dot_is_small(numbers_in(a, k), numbers_in(b, k), i + 1)
      (a_re, a_im) = parts(a[i][k])
      (b_re, b_im) = parts(b[i][k])
      re[k] = re[k] +% (a_re *% b_re +% a_im *% b_im)
      im[k] = im[k] +% (a_re *% b_im -% a_im *% b_re)
    }
  }

  Complexes { re, im }
}

// The rest of this file is only for claims.

// A column is short if its squared length is at most this, with 28 bits after the point. Every
// given or decoded one is.
internal const most_power = 17 << 24

internal spec fn are_short_matrices(matrices: [Complex], shape: Shape, count: Int) -> Bool {
  matrices.size == count * shape.entry_count() and every position in 0..count {
    every stream in 0..shape.streams {
      power(column_at(matrices, shape, position, stream)) <= most_power
    }
  }
}

internal spec fn numbers_in(column: [Entries], k: Lane) -> [Number] {
  column.map(words => unpacked(words[k]).number())
}

internal spec fn is_short_column(column: [Entries]) -> Bool {
  every k in 0..lanes { power(numbers_in(column, k)) <= most_power }
}

internal spec fn are_short_columns(entries: [Entries], shape: Shape) -> Bool {
  every column in 0..entries.size / shape.antennas {
    every k in 0..lanes { power(column_of(entries, shape, column, k)) <= most_power }
  }
}

internal spec fn silence(shape: Shape) -> [Number] {
  range_list(0, shape.antennas).map(_ => zero())
}

internal proof fn slice_is_column(entries: [Entries], shape: Shape, column: Size) {
  require (column + 1) * shape.antennas <= entries.size

  claim every k in 0..lanes {
    numbers_in(entries[column * shape.antennas..][..shape.antennas], k)
      == column_of(entries, shape, column, k)
  }
}
