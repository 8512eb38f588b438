// A stream that's perpendicular to all the others keeps its signal, even if they repeat each other.

import random
import steering { Complex, Layout, Shape, encode_groups, encode_with }
import ./plain { Column, Matrix, Number }
import ./samples { finest, sent_for, to_fixed, to_plain, with_any_phases }

fn real(entries: [F64]) -> Column { entries.map(re => Number { re }) }

fn expect_only_the_repeat_lost(matrix: Matrix) {
  layout = Layout.new(4, 3, [0])
  feedback = encode_with(layout, to_fixed([matrix]), finest)
  sent = to_plain(layout, feedback.matrices)[0]
  expect plain.column_loss(matrix[0], sent[0]) < 0.001
  expect plain.column_loss(matrix[2], sent[2]) < 0.001
  expect feedback.loss.decibels().to_fixed(2) == "1.76"
}

test "a repeated column takes nothing from a later stream, whichever antenna that uses" {
  (first, antenna) = (real([1.0, 0.0, 0.0, 0.0]), each(1..4))
  expect_only_the_repeat_lost([first, first, real(List.filled_by(4, i => F64(Int(i == antenna))))])
}

test "a repeat is sent on the highest antenna that no other stream uses" {
  (first, layout) = (real([1.0, 0.0, 0.0, 0.0]), Layout.new(4, 3, [0]))
  low = encode_with(layout, to_fixed([[first, first, real([0.0, 1.0, 0.0, 0.0])]]), finest)
  expect low.report == [0x08, 0, 0, 0, 0, 0, 0, 0, 0, 0xff, 0x00, 0xfc, 0x03, 0x00, 0x00]
  expect to_plain(layout, low.matrices)[0][1][3].length() > 0.999

  high = encode_with(layout, to_fixed([[first, first, real([0.0, 0.0, 0.0, 1.0])]]), finest)
  expect high.report == [0x08, 0, 0, 0, 0, 0, 0, 0, 0, 0xff, 0x00, 0x00, 0x00, 0xf0, 0x0f]
  expect to_plain(layout, high.matrices)[0][1][2].length() > 0.999
}

test "a repeat among blanks is sent as it would be alone, with the same loss" {
  first = real([1.0, 0.0, 0.0, 0.0])
  matrix = to_fixed([[first, first, real([0.0, 0.0, 0.0, 1.0])]])
  blank = List.filled(matrix.size, Complex {})
  alone = encode_with(Layout.new(4, 3, [0]), matrix, finest)
  among = encode_groups(Layout.new(4, 3, [0, 1, 2, 3]), blank + matrix + blank + blank, 8, [2, 2])
  expect among.report.size == 29
  expect among.matrices == alone.matrices + alone.matrices + alone.matrices + alone.matrices
  expect among.loss == alone.loss and among.loss.decibels().to_fixed(2) == "1.76"
}

test "a column that's repeated at another phase takes nothing from a later stream" {
  first = real([0.5, 0.5, 0.5, 0.5])
  expect_only_the_repeat_lost([
    first,
    plain.turned(first, 40.0.to_radians()),
    real([0.5, -0.5, 0.5, -0.5]),
  ])
}

test "a column is a repeat if less than 1/16 of it is new, and only then gives way to a later one" {
  novelty = each(0.06, 0.065)
  near = real([(1.0 - novelty * novelty).sqrt(), novelty, 0.0, 0.0])
  matrix = [real([1.0, 0.0, 0.0, 0.0]), near, real([0.0, 0.8, 0.6, 0.0])]
  expected = if novelty < 0.0625 { matrix[2] } else { real([0.0, 0.0, 1.0, 0.0]) }
  expect plain.column_loss(expected, sent_for([copy matrix[..]])[2]) < 0.001
}

test "a stream after a repeat keeps its direction, though it's itself repeated" {
  (first, last) = (real([1.0, 0.0, 0.0, 0.0]), real([0.0, 0.0, 0.0, 1.0]))
  sent = sent_for([[first, first, last, last]])
  expect plain.column_loss(first, sent[0]) < 0.001 and plain.column_loss(last, sent[2]) < 0.001
}

test "columns that only repeat in a group's mean take nothing from a later stream" {
  (first, last) = (real([1.0, 0.0, 0.0, 0.0]), real([0.0, 0.0, 0.0, 1.0]))
  sent = sent_for([0.1, -0.1].map(side => [first, real([0.995, side, 0.0, 0.0]), last]))
  expect plain.column_loss(last, sent[2]) < 0.001
}

test "repeats in every member but the typical one take nothing from a later stream" {
  // The others' first three columns are in one plane, and each is 35 degrees from the middle one's.
  var rng = random.new(each(0..32))
  basis = any_basis(edit rng, 4)
  flat = List.filled_by(3, i => {
    others = plain.added(basis[(i + 1) % 3], Number { re: 1.0 }, basis[(i + 2) % 3])
    plain.orthonormal([plain.added(basis[i], Number { re: -0.5 }, others)])[0]
  })

  members = List.filled_by(64, i => if i == 32 { basis } else { flat + [basis[3]] })
  expect plain.column_loss(basis[3], sent_for(members)[3]) < 0.0002
}

test "the direction that a repeat gets doesn't depend on the columns' phases" {
  first = real([0.5, 0.5, 0.5, 0.5])
  matrix: Matrix = [first, first, real([0.5, -0.5, 0.5, -0.5])]
  var rng = random.new(each(0..32))
  expect sent_for([with_any_phases(edit rng, matrix)]) == sent_for([matrix])
}

test "with no repeats, later columns still give way to earlier ones" (seed: u32, shape: Shape) {
  var rng = random.new(seed), matrix = List<Column>()
  basis = plain.orthonormal(plain.noise(edit rng, shape.antennas, shape.streams))
  for stream, fresh in basis {
    old_part = if stream == 0 { fresh } else { any_mix(edit rng, basis[..stream]) }
    matrix.push(plain.orthonormal([plain.added(fresh, Number { re: rng.float() }, old_part)])[0])
  }

  expect plain.loss([basis], [sent_for([matrix])]) < 0.0002
}

// Perpendicular directions, which may each use one antenna, alone or with faint others.
fn any_basis(edit rng: random.Rng, antennas: Size) -> Matrix {
  scatter = Number { re: [0.0, 0.002, 100.0][rng.below(3)] }
  var basis = plain.noise(edit rng, antennas, antennas)
  for i in 0..antennas {
    basis[i] = plain.added(real(List.filled_by(antennas, j => F64(Int(i == j)))), scatter, basis[i])
  }

  rng.shuffle(edit basis)
  plain.orthonormal(basis)
}

// A mix of the directions, or just one of them.
fn any_mix(edit rng: random.Rng, directions: [Column]) -> Column {
  if rng.chance(0.5) { return directions[rng.below(directions.size)] }
  var sum = directions[0].map(_ => Number { re: 0.0 })
  for direction in directions {
    sum = plain.added(sum, Number { re: rng.normal(), im: rng.normal() }, direction)
  }

  plain.orthonormal([sum])[0]
}

test "a stream that's perpendicular to the others keeps its direction, however nearly they repeat" (
  seed: u32,
  shape: Shape,
  count: u8,
) {
  var rng = random.new(seed), matrix = List<Column>(), used = List<Column>(), kept = List<Size>()
  for stream, fresh in any_basis(edit rng, shape.antennas)[..shape.streams] {
    if stream == 0 or rng.chance(0.3) { kept.push(stream) }
    if stream > 0 and kept.has(stream) {
      matrix.push(fresh)
    } else if stream == 0 {
      matrix.push(fresh)
      used.push(fresh)
    } else {
      // It's new by anything from nothing to a half, or by just more than a repeat.
      novelty = [0.0, 0.07, 0.5 * 1000.0.pow(-rng.float())][rng.below(3)]
      old_part = if rng.chance(0.5) { used[used.size - 1] } else { any_mix(edit rng, used) }
      matrix.push(plain.orthonormal([plain.added(old_part, Number { re: novelty }, fresh)])[0])
      if novelty > 0.0 { used.push(fresh) }
    }
  }

  matrix = matrix.map(column => {
    length = [0.97, 1.0, 1.03][rng.below(3)]
    column.map(x => x.scaled(length))
  })

  copies = if rng.chance(0.5) { 1 } else { 1 + Int(count) % 64 }
  sent = sent_for(List.filled_by(copies, _ => with_any_phases(edit rng, matrix)))

  // With no repeats at all, rounding has cost a stream of an 8 x 8 matrix up to 0.00085.
  rounding = 0.00005 * F64(shape.rotation_count() + 1)
  for stream in kept {
    expect plain.column_loss(matrix[stream], sent[stream]) < rounding
  }
}

test "in a group that drifts, the other streams get what they would without the repeats" (
  seed: u32,
  shape: Shape,
  count: u8,
) {
  var rng = random.new(seed)
  (antennas, streams) = (shape.antennas, shape.streams)

  // Each stream is a new direction, or a mix of those before it, in the same way at each frequency.
  var recipes = List<Column>(), fresh = List<Column>(), originals = List<Size>()
  for stream in 0..streams {
    if stream > 0 and rng.chance(0.4) {
      recipes.push(any_mix(edit rng, fresh))
    } else {
      recipes.push(real(List.filled_by(antennas, i => F64(Int(i == stream)))))
      fresh.push(recipes[stream])
      originals.push(stream)
    }
  }

  // The middle member is the one that the others stray from, so it serves them well.
  (middle, size) = (any_basis(edit rng, antennas), 1 + Int(count) % 16)
  members = List.filled_by(size, member => {
    drift = Number { re: if member == size / 2 { 0.0 } else { 0.2 / F64(antennas).sqrt() } }
    change = plain.noise(edit rng, antennas, antennas)
    basis =
      plain.orthonormal(List.filled_by(antennas, i => plain.added(middle[i], drift, change[i])))
    with_any_phases(edit rng, recipes.map(recipe => {
      var column = recipe.map(_ => Number { re: 0.0 })
      for i, share in recipe { column = plain.added(column, share, basis[i]) }
      column
    }))
  })

  sent = sent_for(members)
  without = sent_for(members.map(matrix => originals.map(stream => matrix[stream])))
  for i, stream in originals { expect plain.column_loss(without[i], sent[stream]) < 0.001 }
}
