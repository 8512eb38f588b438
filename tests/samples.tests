// Inputs for the tests, and conversions to and from the plain version's numbers.

import math { tau }
import random
import steering {
  Complex, Feedback, Frequency, Layout, Precision, Setting, Shape, encode_with, report_bits,
}
import ./plain { Matrix, Number }

pub const finest = Setting { precision: 8, grouping: :by_1 }

// How far directions wander from one frequency to the next.
pub table Drift | step: F64 {
  still         | 0.0
  slow          | 0.01
  steady        | 0.02
  fast          | 0.1
  wild          | 10.0
}

// Runs of neighbors, with a few gaps of up to 80 between them.
pub fn any_layout(edit rng: random.Rng, shape: Shape, count: Size) -> Layout {
  var frequencies: List<Frequency> = [i16(rng.between(-2000, 0))]
  for i in 1..count {
    frequencies.push(
      frequencies[i - 1] + i16(if rng.chance(0.05) { rng.between(2, 80) } else { 1 })
    )
  }

  Layout.new(shape.antennas, shape.streams, frequencies)
}

pub fn any_report(edit rng: random.Rng, layout: Layout, setting: Setting) -> List<u8> {
  var report = rng.bytes(report_bits(layout, setting) / 8)
  report[0] = u8(setting.precision + 16 * Int(setting.grouping))
  report
}

// A map, and the sizes of the groups that it keeps.
pub data Cuts { map: List<Bool> = [], sizes: List<Int> = [] }

// Some maps cut nothing, and some everything.
pub fn any_cuts(edit rng: random.Rng, layout: Layout) -> Cuts {
  chance = [0.0, 0.5, 0.7, 0.9, 1.0][rng.below(5)]
  var cuts = Cuts {}
  for size in plain.even_sizes(layout.frequencies, 64) {
    add_cuts(edit rng, chance, size, edit cuts)
  }

  cuts
}

fn add_cuts(edit rng: random.Rng, chance: F64, size: Int, edit cuts: Cuts) {
  is_cut = size > 1 and rng.chance(chance)
  cuts.map.push(is_cut)
  if is_cut {
    add_cuts(edit rng, chance, size - size / 2, edit cuts)
    add_cuts(edit rng, chance, size / 2, edit cuts)
  } else {
    cuts.sizes.push(size)
  }
}

// The sizes that each map gives.
pub fn every_sizes(layout: Layout) -> List<List<Int>> {
  var all: List<List<Int>> = [[]]
  for size in plain.even_sizes(layout.frequencies, 64) { all = joined(all, every_cutting(size)) }
  all
}

fn every_cutting(size: Int) -> List<List<Int>> {
  var all: List<List<Int>> = [[size]]
  if size > 1 {
    all.append(joined(every_cutting(size - size / 2), every_cutting(size / 2)))
  }

  all
}

fn joined(lowers: [List<Int>], uppers: [List<Int>]) -> List<List<Int>> {
  lowers.flat_map(lower => uppers.map(upper => lower + upper))
}

// Its angles and padding are random.
pub fn any_uneven_report(edit rng: random.Rng, layout: Layout, precision: Precision) -> List<u8> {
  cuts = any_cuts(edit rng, layout)
  angle_bits = cuts.sizes.size * layout.shape.rotation_count() * (2 * precision + 2)
  var report = rng.bytes(1 + (cuts.map.size + angle_bits + 7) / 8)
  report[0] = u8(0x70 + precision)
  for i, is_cut in cuts.map {
    report[1 + i / 8] = (report[1 + i / 8] & ~(u8(1) << (i % 8))) | (u8(is_cut) << (i % 8))
  }

  report
}

pub fn to_plain(layout: Layout, entries: [Complex]) -> List<Matrix> {
  numbers = entries.map(x => Number { re: F64(x.re) / 16_384.0, im: F64(x.im) / 16_384.0 })
  numbers.chunks(layout.shape.entry_count()).map(matrix => {
    matrix.chunks(layout.shape.antennas).map(column => copy column)
  })
}

pub fn to_fixed(matrices: [Matrix]) -> List<Complex> {
  numbers = matrices.flat_map(matrix => matrix.flat_map(column => copy column))
  numbers.map(x => Complex { re: i16(fixed(x.re, 16_384)), im: i16(fixed(x.im, 16_384)) })
}

// The nearest number of units, where `one` of them make 1.
pub fn fixed(x: F64, one: Int) -> Int { (x * F64(one)).round().to_int() else panic("not a number") }

// For an angle in which a whole turn is 2^32.
pub fn radians(angle: u32) -> F64 { F64(angle) / F64(1 << 32) * tau }

pub fn band(antennas: Int, streams: Int, count: Size) -> Layout {
  Layout.new(antennas, streams, List.filled_by(count, i => i16(i - count / 2)))
}

// Codes up to 64 members as one group, in a band that has nothing else.
pub fn coded_alone(members: [Matrix], precision: Precision = 8) -> Feedback {
  layout = band(members[0][0].size, members[0].size, members.size)
  encode_with(layout, to_fixed(members), Setting { precision, grouping: :by_64 })
}

// The matrix that's sent for such a group.
pub fn sent_for(members: [Matrix]) -> Matrix {
  to_plain(band(members[0][0].size, members[0].size, 1), coded_alone(members).matrices)[0]
}

// Directions that wander by about `drift` from one frequency to the next, with arbitrary phases.
pub fn any_matrices(edit rng: random.Rng, layout: Layout, drift: F64) -> List<Complex> {
  (antennas, streams) = (layout.shape.antennas, layout.shape.streams)
  var current = plain.orthonormal(plain.noise(edit rng, antennas, streams)), all = List<Matrix>()
  for _ in layout.frequencies {
    change = plain.noise(edit rng, antennas, streams)
    current = plain.orthonormal(
      List.filled_by(streams, i => plain.added(current[i], Number { re: drift }, change[i]))
    )
    all.push(with_any_phases(edit rng, current))
  }

  to_fixed(all)
}

// Each is one of a few kinds, in no order, with some noise. Half of the kinds take their columns
// from the same perpendicular set, as when streams change places.
pub fn mixed_matrices(edit rng: random.Rng, shape: Shape, count: Size) -> List<Matrix> {
  (antennas, streams) = (shape.antennas, shape.streams)
  var columns = plain.orthonormal(plain.noise(edit rng, antennas, antennas))
  kinds = List.filled_by(2 + rng.below(3), _ => {
    rng.shuffle(edit columns)
    if rng.chance(0.5) {
      copy columns[..streams]
    } else {
      plain.orthonormal(plain.noise(edit rng, antennas, streams))
    }
  })

  (odd_share, scatter) = (rng.float(), Number { re: [0.0, 0.01, 0.1][rng.below(3)] })
  List.filled_by(count, _ => {
    kind = kinds[if rng.chance(odd_share) { rng.below(kinds.size) } else { 0 }]
    change = plain.noise(edit rng, antennas, streams)
    noisy = List.filled_by(streams, i => plain.added(kind[i], scatter, change[i]))
    with_any_phases(edit rng, plain.orthonormal(noisy))
  })
}

pub fn with_any_phases(edit rng: random.Rng, matrix: Matrix) -> Matrix {
  matrix.map(column => plain.turned(column, 7.0 * rng.float()))
}

// Blanks out runs of frequencies, from a few of them to nearly all. Some may have no measured
// neighbor.
pub fn with_any_blanks(edit rng: random.Rng, layout: Layout, matrices: [Complex]) -> List<Complex> {
  (share, change) = ([0.1, 0.5, 0.9][rng.below(3)], [0.05, 0.3, 1.0][rng.below(3)])
  var entries = List<Complex>(), is_blank = rng.chance(share)
  for matrix in matrices.chunks(layout.shape.entry_count()) {
    if is_blank { entries.grow_by(matrix.size, Complex {}) } else { entries.extend(matrix) }
    if rng.chance(change) { is_blank = rng.chance(share) }
  }

  entries
}

// The same, but a frequency keeps its matrix if its blank couldn't be filled.
pub fn with_fillable_blanks(
  edit rng: random.Rng,
  layout: Layout,
  matrices: [Complex],
) -> List<Complex> {
  whole = to_plain(layout, matrices)
  var blanked = to_plain(layout, with_any_blanks(edit rng, layout, matrices))
  for i, frequency in layout.frequencies {
    if plain.nearest_measured(layout.frequencies, blanked, frequency) is none {
      blanked[i] = whole[i]
    }
  }

  to_fixed(blanked)
}
