// Why the mean's columns are still short once some of them have been replaced.

part of repeats

proof fn parts_are_small(mean: [Complexes], shape: Shape) {
  require mean.size == shape.entry_count(), has_columns_within(mean, shape, longest_mean)

  claim have_small_parts(mean)

  prove every i in 0..mean.size {
    every k in 0..lanes { mean[i].lane(k).has_parts_within(longest_mean) }
  } by {
    column = column_in(mean, shape, i / shape.antennas, k)
    vectors.entries_are_within(column, i % shape.antennas, longest_mean)
  }
}

// Whether `entries` have been put in one lane from `start` on, and nothing else has changed.
spec fn is_put(
  before: [Complexes],
  after: [Complexes],
  start: Int,
  lane: Lane,
  entries: [Component],
) -> Bool {
  after.size == before.size and every i in 0..after.size {
    every k in 0..lanes {
      after[i].lane(k)
        == if k == lane and start <= i < start + entries.size {
          Number { re: entries[i - start].re, im: entries[i - start].im }
        } else {
          before[i].lane(k)
        }
    }
  }
}

proof fn put_column_is_short(
  before: [Complexes],
  after: [Complexes],
  shape: Shape,
  stream: Size,
  lane: Lane,
  column: Unit,
) {
  require before.size == shape.entry_count(), stream < shape.streams
  require has_columns_within(before, shape, longest_mean)
  require is_put(before, after, stream * shape.antennas, lane, column.entries[..shape.antennas])

  claim has_columns_within(after, shape, longest_mean)

  prove every s in 0..shape.streams {
    every k in 0..lanes {
      power(column_in(after, shape, s, k)) <= longest_mean * longest_mean
    }
  } by {
    if s == stream and k == lane {
      powers_agree(column.entries, column_in(after, shape, s, k), shape.antennas)
    } else {
      prove column_in(after, shape, s, k) == column_in(before, shape, s, k)
    }
  }
}

proof fn powers_agree(entries: [Component], numbers: [Number], count: Size) {
  require count <= numbers.size <= entries.size
  require every i, number in numbers { number.re == entries[i].re and number.im == entries[i].im }

  claim power_of(entries[..count]) == dot_of_first(numbers, numbers, count).re

  if count > 0 { powers_agree(entries, numbers, count - 1) }
}
