// A column's phase makes no difference to the steering, so it should make none to the signal.

import math { tau }
import random
import steering { Complex, Feedback, Grouping, Layout, Precision, Setting, Shape, encode_with, one }
import ./plain { Matrix, Number }
import ./samples { any_matrices, band, coded_alone, finest, to_fixed, to_plain, with_any_phases }

// The different reports that a matrix gives as its columns are turned through 64 phases, each
// column at its own speed.
fn reports_when_turned(matrix: Matrix, precision: Precision) -> Set<List<u8>> {
  layout = Layout.new(matrix[0].size, matrix.size, [0])
  var reports = Set<List<u8>>()
  for step in 0..64 {
    turned = List.filled_by(matrix.size, stream => {
      plain.turned(matrix[stream], tau * F64(step * (2 * stream + 1)) / 64.0)
    })

    reports.add(
      encode_with(layout, to_fixed([turned]), Setting { precision, grouping: :by_1 }).report
    )
  }

  reports
}

fn column(parts: [(F64, F64)]) -> plain.Column { parts.map(((re, im)) => Number { re, im }) }

test "a column whose first antenna is silent gives one report at any phase" {
  silent = column([(0.0, 0.0), (0.5, 0.0), (0.3, 0.4), (0.7, 0.1)])
  expect reports_when_turned([silent], each(1..=8)).size == 1
}

test "a column with any antennas silent gives one report at any phase" {
  (entries, heard) = (column([(0.2, -0.9), (0.5, 0.1), (-0.3, 0.4), (0.7, 0.6)]), each(1..16))
  matrix = [List.filled_by(4, i => entries[i].scaled(F64((heard >> i) & 1)))]
  expect reports_when_turned(plain.orthonormal(matrix), each(1..=3)).size == 1
}

test "a real column, whose phases are all on the edge of a step, gives one report at any phase" {
  real = column([(0.6, 0.0), (0.48, 0.0), (-0.64, 0.0)])
  expect reports_when_turned([real], each(1..=8)).size == 1
}

test "a real column with a weak entry gives one report at any phase" {
  real = column([(0.02, 0.0), (0.6, 0.0), (0.8, 0.0)])
  degrees = each(0..90)
  turned = plain.turned(real, F64(degrees).to_radians())
  (layout, setting) = (Layout.new(3, 1, [0]), Setting { precision: 1, grouping: :by_1 })
  expect encode_with(layout, to_fixed([[turned]]), setting).report
    == encode_with(layout, to_fixed([[real]]), setting).report
}

test "a matrix with an antenna for each stream gives one report at any phases" {
  antennas = each(2..=8)
  shift = each(0..antennas)
  matrix = List.filled_by(antennas, stream => {
    List.filled_by(antennas, i => Number { re: F64(Int(i == (stream + shift) % antennas)) })
  })

  expect reports_when_turned(matrix, each(1, 2, 8)).size == 1
}

// Such an entry isn't exactly zero by then, since undoing a rotation rounds.
test "an entry that's only silent once the first column is undone gives one report at any phase" {
  first: List<(F64, F64)> = [(0.4, 0.5), (2.1, 0.7), (4.4, 0.3)]
  second: List<(F64, F64)> = [(1.0, each(0.0, tau / 4.0)), (5.0, each(0.0, 0.6))]
  rotations = (first + second).map(((phase, tilt)) => plain.Rotation { phase, tilt })
  expect reports_when_turned(plain.rebuild(4, 2, rotations), each(1..=3)).size == 1
}

test "a Fourier matrix gives one report at any phases" {
  antennas = each(2..=8)
  matrix = List.filled_by(each(1..=antennas), stream => {
    List.filled_by(antennas, i => plain.phase(tau * F64(i * stream) / F64(antennas)))
  })

  expect reports_when_turned(plain.orthonormal(matrix), each(1..=2)).size == 1
}

test "a Hadamard matrix gives one report at any phases" {
  antennas = each(2, 4, 8)
  matrix = List.filled_by(antennas, stream => {
    List.filled_by(antennas, i => Number { re: F64(1 - 2 * (u8(i & stream).count_ones() % 2)) })
  })

  expect reports_when_turned(plain.orthonormal(matrix), each(1..=2)).size == 1
}

fn fourier_column(antennas: Size, number: Int) -> plain.Column {
  List.filled_by(antennas, i => {
    plain.phase(tau * F64(i * number) / F64(antennas)).scaled(1.0 / F64(antennas).sqrt())
  })
}

// The coarsest report of these Fourier columns, with one of them turned.
fn fourier_feedback(antennas: Size, numbers: [Int], stream: Size, degrees: Int) -> Feedback {
  var matrix = numbers.map(number => fourier_column(antennas, number))
  matrix[stream] = plain.turned(matrix[stream], F64(degrees).to_radians())
  encode_with(Layout.new(antennas, numbers.size, [0]), to_fixed([matrix]), Setting {
    precision: 1,
    grouping: :by_1,
  })
}

test "a phase of 180 degrees in a later column keeps its code, whichever column is turned" {
  stream = each(0..6)
  for degrees in 0..360 {
    feedback = fourier_feedback(6, [2, 0, 4, 1, 3, 5], stream, degrees)
    expect feedback.report == [0x01, 0x5a, 0x20, 0xe5, 0x03, 0x56, 0x02, 0x0c, 0x0a]
    expect feedback.loss.decibels().to_fixed(2) == "2.14"
  }
}

test "a last phase of 90 degrees keeps its code, whichever column is turned" {
  stream = each(0..4)
  for degrees in 0..360 {
    expect fourier_feedback(5, [0, 4, 2, 3], stream, degrees).report
      == [0x01, 0x08, 0x00, 0x5e, 0x44, 0xa0]
  }
}

// A rotation in a report with 8-bit tilts, where 22.5 degrees is 64.
data Codes { phase: Int, tilt: Int }

// What's sent for a group of copies of one matrix, each with any phases of its own.
fn codes_sent(edit rng: random.Rng, matrix: Matrix, copies: Size) -> List<Codes> {
  report = coded_alone(List.filled_by(copies, _ => with_any_phases(edit rng, matrix))).report
  var at = 8
  List.filled_by(Shape { antennas: matrix[0].size, streams: matrix.size }.rotation_count(), _ => {
    phase = plain.read_bits(report, edit at, 10)
    Codes { phase, tilt: plain.read_bits(report, edit at, 8) }
  })
}

// From 1 down to 1/200, with weak ones as likely as strong ones.
fn any_length(edit rng: random.Rng) -> F64 { 200.0.pow(-rng.float()) }

test "a phase that's a multiple of 22.5 degrees takes the step above, however weak the entries" (
  seed: u32,
  shape: Shape,
  count: u8,
) {
  var rng = random.new(seed)
  sixteenths = List.filled_by(shape.antennas, i => if i == 0 { 0 } else { rng.below(16) })
  var lengths = List.filled_by(shape.antennas - 1, _ => min(any_length(edit rng), 0.35))
  rest = (1.0 - lengths.sum(length => length * length)).sqrt()
  lengths.insert(rng.below(shape.antennas), rest)

  entries = List.filled_by(
    shape.antennas,
    i => plain.phase(tau * F64(sixteenths[i]) / 16.0).scaled(lengths[i]),
  )
  sent = codes_sent(edit rng, [entries], 1 + Int(count) % 64)
  expect sent.map(codes => codes.phase) == sixteenths[1..].map(n => 64 * n)
}

test "a tilt that's a multiple of 22.5 degrees takes the step above, however weak the entries" (
  seed: u32,
  count: u8,
) {
  var rng = random.new(seed)
  (sixteenths, length) = (rng.between(1, 3), max(any_length(edit rng), 0.012))
  tilt = tau * F64(sixteenths) / 16.0
  entries = [length * tilt.cos(), length * tilt.sin(), (1.0 - length * length).sqrt()].map(size => {
    plain.phase(7.0 * rng.float()).scaled(size)
  })

  expect codes_sent(edit rng, [entries], 1 + Int(count) % 64)[0].tilt == 64 * sixteenths
}

// A Fourier matrix, or a real or complex Hadamard matrix, with its columns and perhaps its rows in
// any order.
fn any_regular_matrix(edit rng: random.Rng) -> Matrix {
  // Each is a product of Fourier matrices of these sizes.
  kinds: List<List<Size>> = [[2], [3], [4], [5], [6], [7], [8], [2, 2], [2, 2, 2], [2, 4]]
  var matrix: Matrix = [[Number { re: 1.0 }]]
  for size in kinds[rng.below(kinds.size)] {
    matrix = matrix.flat_map(entries => List.filled_by(size, number => {
      entries.flat_map(x => fourier_column(size, number).map(y => x.times(y)))
    }))
  }

  var rows = List.filled_by(matrix.size, i => i)
  if rng.chance(0.5) { rng.shuffle(edit rows) }
  rng.shuffle(edit matrix)
  matrix.map(entries => rows.map(row => entries[row]))
}

// How many times 22.5 degrees an angle is, if that's a whole number.
fn exact_sixteenths(radians: F64) -> Int? {
  sixteenths = 16.0 * radians / tau
  if (sixteenths - sixteenths.round()).abs() > 1.0e-9 { return none }
  (try sixteenths.round().to_int()).floor_mod(16)
}

fn expect_steps_above(edit rng: random.Rng, matrix: Matrix, copies: Size) {
  sent = codes_sent(edit rng, matrix, copies)
  for i, rotation in plain.decompose(matrix) {
    if exact_sixteenths(rotation.phase) is some(n) { expect sent[i].phase == 64 * n }

    // A right angle has no step above it.
    if exact_sixteenths(rotation.tilt) is some(n) { expect sent[i].tilt == min(64 * n, 255) }
  }
}

test "every multiple in a Fourier or Hadamard matrix takes the step above, in any order" (
  seed: u32,
  count: u8,
) {
  var rng = random.new(seed)
  for _ in 0..10 {
    matrix = any_regular_matrix(edit rng)
    expect_steps_above(edit rng, matrix, 1)
    expect_steps_above(edit rng, matrix[..1 + rng.below(matrix.size)], 1 + Int(count) % 64)
  }
}

// These orders leave an entry only 0.022 long, whose noise is passed on to the later columns.
test "a Fourier matrix's multiples take the step above after a weak entry" {
  (numbers, rows) = each(
    ([5, 2, 0, 4, 6, 3, 1], [3, 0, 2, 5, 6, 4, 1]),
    ([5, 2, 0, 1, 6, 4, 3], [0, 3, 1, 5, 4, 2, 6]),
    ([6, 3, 1, 4, 5, 2, 0], [4, 0, 5, 2, 1, 6, 3]),
  )
  matrix = numbers.map(number => rows.map(row => fourier_column(7, number)[row]))
  var rng = random.new(11)
  for _ in 0..300 { expect_steps_above(edit rng, matrix, 1) }
}

// The other angles are far from any multiple, and leave no entry shorter than 1/10.
test "in a later column, 0.09 degrees short of a multiple is within reach, and 0.45 isn't" (
  seed: u32,
  shape: Shape,
) {
  var rng = random.new(seed)
  later = shape.rotation_count() - (shape.antennas - 1)
  if later == 0 { return }

  (at, is_tilt) = (shape.antennas - 1 + rng.below(later), rng.chance(0.5))
  var rotations = List.filled_by(shape.rotation_count(), _ => plain.Rotation {
    phase: (22.5 * F64(rng.below(16)) + 1.0 + 20.0 * rng.float()).to_radians(),
    tilt: (25.0 + 7.0 * rng.float()).to_radians(),
  })

  for (short, code) in [(0.09, 64), (0.45, 62)] {
    angle = (22.5 - short).to_radians()
    if is_tilt { rotations[at].tilt = angle } else { rotations[at].phase = angle }
    sent = codes_sent(edit rng, plain.rebuild(shape.antennas, shape.streams, rotations), 1)[at]
    expect (if is_tilt { sent.tilt } else { sent.phase }) == code
  }
}

test "every phase of a real matrix is sent as none or half a turn" (
  seed: u32,
  shape: Shape,
  count: u8,
) {
  var rng = random.new(seed)
  matrix = plain.orthonormal(List.filled_by(shape.streams, _ => {
    List.filled_by(shape.antennas, _ => Number { re: rng.normal() * any_length(edit rng) })
  }))

  sent = codes_sent(edit rng, matrix, 1 + Int(count) % 64)
  expect sent.all(codes => codes.phase == 0 or codes.phase == 512)
}

// Turning a column rounds its entries anew, which can still carry an angle over the edge of a step.
// At these precisions, that's a chance of about one in a thousand for each angle.
test "a turn changes hardly any matrix with a silent antenna, alone or in a group" {
  var rng = random.new(10), changed = 0
  layout = band(4, 2, 8)
  setting = Setting { precision: each(1..=3), grouping: each(Grouping.by_1, :by_8) }
  for round in 0..100 {
    matrices = to_plain(layout, any_matrices(edit rng, layout, 0.02)).map(matrix => {
      plain.orthonormal(matrix.map(entries => silenced(entries, round % 4)))
    })

    turned = matrices.map(matrix => with_any_phases(edit rng, matrix))
    before = to_plain(layout, encode_with(layout, to_fixed(matrices), setting).matrices)
    after = to_plain(layout, encode_with(layout, to_fixed(turned), setting).matrices)
    changed += Int(before[0] != after[0])
  }

  expect changed <= 2
}

fn silenced(entries: plain.Column, antenna: Size) -> plain.Column {
  List.filled_by(entries.size, i => if i == antenna { Number { re: 0.0 } } else { entries[i] })
}

test "a faint entry costs next to nothing, whether or not it counts as silent" {
  (faint, antenna) = (F64(each(1..=20)) / 2000.0, each(0..3))
  entries = List.filled_by(
    3,
    i => plain.phase(F64(2 * i + 1)).scaled(if i == antenna { faint } else { 0.707 }),
  )
  feedback = encode_with(Layout.new(3, 1, [0]), to_fixed([[entries]]), finest)
  expect feedback.loss.fraction() < 6.0e-5
}

// The report for one frequency, whose column has 2 antennas.
fn report_of(upper: Complex, lower: Complex, precision: Precision) -> List<u8> {
  encode_with(Layout.new(2, 1, [0]), [upper, lower], Setting { precision, grouping: :by_1 }).report
}

test "an entry just shorter than 1/256 is sent with no phase, and one just longer with its own" {
  expect report_of(Complex { re: one }, Complex { im: 63 }, 8) == [0x08, 0x00, 0x00, 0x00]
  expect report_of(Complex { re: one }, Complex { im: 65 }, 8) == [0x08, 0x00, 0x01, 0x00]
}

test "in the first column, 0.08 degrees short of a multiple is within reach, and 0.12 isn't" {
  expect report_of(Complex { re: 9830 }, Complex { re: 18, im: 13_107 }, 1) == [0x01, 0x0a]
  expect report_of(Complex { re: 9830 }, Complex { re: 27, im: 13_107 }, 1) == [0x01, 0x09]
}
