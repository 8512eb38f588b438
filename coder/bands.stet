// Checks the matrices that a caller gives, once for each call.

import ./blanks {
  are_sources, find_sources, has_measured_neighbor, is_blank, is_measured, is_source,
}
import ./columns { are_short_matrices }
import ./layout { Frequency, Layout, max_antennas, max_frequencies }
import ./matrices { Complex, column_at, one }
import ./vectors { dot_of_first }

part proofs/bands

pub type BadMatrices =
  | wrong_entry_count(WrongEntryCount)
  | not_unit_length(Direction)
  | no_measured_neighbor(Frequency)

pub data WrongEntryCount { expected: Size, found: Size }

// One column of one matrix. Streams count from 0.
pub data Direction { frequency: Frequency, stream: Size }

BadMatrices is Shown {
  fn text(self) -> Text {
    match self {
      :wrong_entry_count(count) => "the layout needs {count.expected} entries, not {count.found}"
      :not_unit_length(column) =>
        "stream {column.stream} at frequency {column.frequency} isn't of unit length"
      :no_measured_neighbor(frequency) =>
        "frequency {frequency} is blank, and no measured frequency is less than 64 away"
    }
  }
}

// The squared length of a unit column.
const unit_power = Int(one) * Int(one)

// Allows for a receiver that has only 8 bits for a part. A column that's further off was probably
// given in the wrong scale, and would overflow the arithmetic or be miscounted in the loss.
const power_margin = unit_power / 16

// A layout's matrices, once they've been checked.
pub type Band {
  internal readonly layout: read Layout,
  internal readonly matrices: [Complex],
  // The power that the matrices would deliver, with 32 bits after the point.
  internal readonly power: Size,
  // The position of the matrix that fills each frequency, or none if there are no blanks.
  sources: List<Size?>?,
}
  claim are_short_matrices(@matrices, @layout.shape, @layout.frequencies.size)
  claim @power == 16 * total_power(@matrices) and @power > 0
  claim are_filled(@sources, @layout, @matrices)

pub fn Band.new(layout: Layout, matrices: [Complex]) -> Band fails BadMatrices {
  claim succeeds == are_valid(layout, matrices)
  claim if fails BadMatrices(problem) { is_true_refusal(layout, matrices, problem) }
  claim if succeeds {
    identical(result.layout, layout) and result.matrices == matrices
  }

  expected = layout.entry_count()
  if matrices.size != expected {
    fail :wrong_entry_count(WrongEntryCount { expected, found: matrices.size })
  }

  // A blank stops the scan too, so a band that has none pays nothing for them.
  scan = scan_on(layout, matrices, Scan {})
  if scan.count < column_count(layout) { return band_with_blanks(layout, matrices, scan) }

  proof unit_columns_are_measured(layout, matrices)
  proof valid_matrices_are_fit(layout, matrices)
  Band { layout, matrices, power: scan.power, sources: none }
}

internal fn Band.has_blanks(self) -> Bool { @sources is not none }

// The position of the nearest measured frequency, which is a measured one's own.
internal fn Band.source_of(self, position: Size) -> Size {
  require position < @layout.frequencies.size

  claim is_source(@layout, @matrices, position, result)

  if @sources is some(sources) {
    sources[position] else panic("a blank that has no source is refused")
  } else {
    position
  }
}

// How many columns have been read, and their power, with 32 bits after the point.
data Scan { count: Size = 0, power: Size = 0 }
  where count <= max_frequencies * max_antennas and power <= count << 33

fn column_count(layout: Layout) -> Size { layout.frequencies.size * layout.shape.streams }

// Goes on to the end, or stops before a column that isn't of unit length. The same reading gives
// the power, as a second pass for that would slow `encode_with` by up to 6%.
fn scan_on(layout: Layout, matrices: [Complex], so_far: Scan) -> Scan {
  require matrices.size == layout.entry_count(), so_far.count <= column_count(layout)
  proved require so_far.is_true_of(layout, matrices)

  claim result.count >= so_far.count
  claim result.is_true_of(layout, matrices)
  claim every column in so_far.count..result.count { is_unit_column(layout, matrices, column) }
  claim not is_unit_column(layout, matrices, result.count)

  antennas = layout.shape.antennas
  var total = so_far.power
  for column in so_far.count..column_count(layout) {
    // This bound keeps a guard out of the loop.
    invariant total <= column << 33
    invariant total == 16 * total_power(matrices[..column * antennas])

    var power = 0
    for x in matrices[column * antennas..][..antennas] {
      power += Int(x.re) * x.re + Int(x.im) * x.im
    }

    if (power - unit_power).abs() > power_margin { return Scan { count: column, power: total } }
    total += power << 4
  }

  Scan { count: column_count(layout), power: total }
}

// Wherever the scan stops, there has to be a blank that can be filled.
fn band_with_blanks(layout: Layout, matrices: [Complex], first_stop: Scan) -> Band
    fails BadMatrices {
  require matrices.size == layout.entry_count(), first_stop.count < column_count(layout)
  proved require first_stop.is_stop_in(layout, matrices)

  claim succeeds == are_valid(layout, matrices)
  claim if fails BadMatrices(problem) { is_true_refusal(layout, matrices, problem) }
  claim if succeeds {
    identical(result.layout, layout) and result.matrices == matrices
  }

  // Matrices in the wrong scale are refused before any source is looked for.
  check_is_blank(layout, matrices, first_stop.count)
  sources = find_sources(layout, matrices)
  var scan = first_stop
  while scan.count < column_count(layout) {
    invariant scan.is_stop_in(layout, matrices)
    decreases column_count(layout) - scan.count

    position = scan.count / layout.shape.streams
    check_is_blank(layout, matrices, scan.count)
    if sources[position] is none { fail :no_measured_neighbor(layout.frequencies[position]) }

    proof blank_has_no_power(layout, matrices, scan.count)
    scan = scan_on(layout, matrices, Scan { ..scan, count: scan.count + 1 })
  }

  proof valid_frequencies_have_neighbors(layout, matrices)
  proof valid_matrices_are_fit(layout, matrices)
  Band { layout, matrices, power: scan.power, sources }
}

fn check_is_blank(layout: Layout, matrices: [Complex], column: Size) fails BadMatrices {
  require matrices.size == layout.entry_count(), column < column_count(layout)

  (position, stream) = (column / layout.shape.streams, column % layout.shape.streams)
  if not is_blank(layout.shape, matrices, position) {
    fail :not_unit_length(Direction { frequency: layout.frequencies[position], stream })
  }
}

// The rest of this file is only for claims.

// Whether there's a whole matrix for each frequency, and each column's squared length is within
// 1/16 of 1, unless it's in a blank that has a measured neighbor.
pub spec fn are_valid(layout: Layout, matrices: [Complex]) -> Bool {
  (antennas, columns) = (layout.shape.antennas, layout.frequencies.size * layout.shape.streams)
  matrices.size == columns * antennas
    and every column in 0..columns { is_valid_column(layout, matrices, column) }
}

spec fn is_valid_column(layout: Layout, matrices: [Complex], column: Size) -> Bool {
  require (column + 1) * layout.shape.antennas <= matrices.size

  position = column / layout.shape.streams
  if is_measured(layout.shape, matrices, position) {
    15 << 24 <= column_power(matrices, layout.shape.antennas, column) <= 17 << 24
  } else {
    has_measured_neighbor(layout, matrices, position)
  }
}

// Whether a refusal names the first thing that's wrong with the matrices, and says what that is.
pub spec fn is_true_refusal(layout: Layout, matrices: [Complex], problem: BadMatrices) -> Bool {
  if matrices.size != layout.entry_count() {
    return problem is :wrong_entry_count(count)
      and count.expected == layout.entry_count()
      and count.found == matrices.size
  }

  streams = layout.shape.streams
  any column in 0..layout.frequencies.size * streams {
    frequency = layout.frequencies[column / streams]
    (every earlier in 0..column { is_valid_column(layout, matrices, earlier) })
      and not is_valid_column(layout, matrices, column)
      and if is_measured(layout.shape, matrices, column / streams) {
        problem is :not_unit_length(named)
          and named.frequency == frequency
          and named.stream == column % streams
      } else {
        problem is :no_measured_neighbor(named) and named == frequency
      }
  }
}

spec fn column_power(matrices: [Complex], antennas: Size, column: Size) -> Int {
  require (column + 1) * antennas <= matrices.size

  total_power(matrices[column * antennas..][..antennas])
}

// The sum of the entries' squared lengths, with 28 bits after the point.
pub spec fn total_power(entries: [Complex]) -> Int { entries.sum(x => x.re * x.re + x.im * x.im) }
