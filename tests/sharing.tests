// A group's matrix should serve the whole group, wherever its odd members are.

import steering { Complex, Setting, encode, encode_with, one }
import ./samples { band }

test "one odd frequency costs only its own share of the signal" {
  (usual, odd) =
    ([Complex { re: one }, Complex {}], [Complex { re: each(i16(0), 164) }, Complex { re: one }])
  odd_position = each(31, 32)
  matrices =
    List.filled_by(64 * 2, i => if i / 2 == odd_position { odd[i % 2] } else { usual[i % 2] })
  feedback = encode_with(band(2, 1, 64), matrices, Setting { precision: 8, grouping: :by_64 })
  expect feedback.loss.decibels().to_fixed(2) == "0.07"
}

test "so does one whose streams have changed places, under a tight limit" {
  odd_position = each(31, 32)
  matrices = List.filled_by(64 * 8, i => {
    (position, stream, antenna) = (i / 8, i / 4 % 2, i % 4)
    Complex { re: if antenna == (stream + Int(position == odd_position)) % 2 { one } else { 0 } }
  })

  expect encode(band(4, 2, 64), matrices, bit_limit: 64).loss.decibels().to_fixed(2) == "0.10"
}
