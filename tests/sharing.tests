// A group's matrix should serve the whole group, wherever its odd members are.

import random
import steering { Complex, Grouping, Layout, Setting, Shape, encode, encode_with, one }
import ./plain { Matrix, Number }
import ./samples { band, mixed_matrices, sent_for, to_fixed, to_plain, with_any_phases }

test "one odd frequency costs only its own share of the signal" {
  (usual, odd) =
    ([Complex { re: one }, Complex {}], [Complex { re: each(i16(0), 164) }, Complex { re: one }])
  odd_position = each(31, 32)
  matrices =
    List.filled_by(64 * 2, i => if i / 2 == odd_position { odd[i % 2] } else { usual[i % 2] })
  feedback = encode_with(band(2, 1, 64), matrices, Setting { precision: 8, grouping: :by_64 })
  expect feedback.loss.decibels().to_fixed(2) == "0.07"
}

test "a frequency whose streams change places costs only its own share, under a tight limit" {
  odd_position = each(31, 32)
  matrices = List.filled_by(64 * 8, i => {
    (position, stream, antenna) = (i / 8, i / 4 % 2, i % 4)
    Complex { re: if antenna == (stream + Int(position == odd_position)) % 2 { one } else { 0 } }
  })

  expect encode(band(4, 2, 64), matrices, bit_limit: 64).loss.decibels().to_fixed(2) == "0.10"
}

test "if two members would serve equally well, the columns' phases don't choose between them" {
  first = [Number { re: 0.6 }, Number { re: 0.8 }, Number { re: 0.0 }]
  odd = [Number { re: 0.0 }, Number { re: 0.0 }, Number { re: 1.0 }]
  last = [Number { re: 0.96 }, Number { re: -0.28 }, Number { re: 0.0 }]
  var rng = random.new(each(0..32))
  turned = [first, odd, last].map(column => with_any_phases(edit rng, [copy column[..]]))
  expected = plain.added(first, plain.dot(last, first), last)
  expect plain.column_loss(expected, sent_for(turned)[0]) < 1.0e-4
}

test "a middle member that serves well enough is kept, even beside a group whose middle doesn't" {
  // The first group's middle member delivers 69% of the power, and the second one's 25%.
  ideal: List<Matrix> = [0.0, 0.0, 40.0, 0.0, 0.0, 0.0, 90.0, 0.0].map(degrees => {
    tilt = plain.phase(degrees.to_radians())
    [[Number { re: tilt.re }, Number { re: tilt.im }]]
  })

  layout = band(2, 1, 8)
  feedback = encode_with(layout, to_fixed(ideal), Setting { precision: 8, grouping: :by_4 })
  decoded = to_plain(layout, feedback.matrices)
  expect plain.loss([plain.shared(layout.frequencies, ideal, 4)[0]], decoded) < 1.0e-4
  expect plain.loss([ideal[4]], decoded[4..]) < 1.0e-4
}

// The report for a group of three, whose outer members use only the first antenna.
fn report_around(middle: [Complex]) -> List<u8> {
  outer: List<Complex> = [Complex { re: one }, Complex {}]
  setting = Setting { precision: 8, grouping: :by_4 }
  encode_with(Layout.new(2, 1, [0, 1, 2]), outer + middle + outer, setting).report
}

test "a middle member that would deliver 61% is the typical one, but not one with 57%" {
  expect report_around([Complex { re: 10_531 }, Complex { re: 12_551 }]) == [0x28, 0x00, 0xf4, 0x00]
  expect report_around([Complex { re: 9860 }, Complex { re: 13_085 }]) == [0x28, 0x00, 0x80, 0x00]
}

// A mean can do a little worse than a member, as its later columns give way to the earlier ones.
// The most that we saw in 400,000 draws was 0.059, for a pair of 4 x 4 matrices.
test "a group does about as well as with any member's own matrix, or better" (
  seed: u32,
  shape: Shape,
  grouping: Grouping,
  count: u8,
) {
  var rng = random.new(seed)
  layout = band(shape.antennas, shape.streams, 1 + Int(count) % 80)
  matrices = to_fixed(mixed_matrices(edit rng, shape, layout.frequencies.size))
  feedback = encode_with(layout, matrices, Setting { precision: 8, grouping })
  (ideal, decoded) = (to_plain(layout, matrices), to_plain(layout, feedback.matrices))
  for start in 0..ideal.size by grouping.width {
    members = ideal[start..].first_items(grouping.width)
    lost = plain.loss(members, decoded[start..])
    for member in members {
      expect lost < plain.loss(members, List.filled(members.size, member)) + 0.06
    }
  }
}
