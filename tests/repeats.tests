// A stream that's perpendicular to all the others keeps its signal, even if they repeat each other.

import steering { Layout, Setting, encode_with }
import ./plain { Column, Matrix, Number }
import ./samples { to_fixed, to_plain }

const finest = Setting { precision: 8, grouping: :by_1 }

fn real(entries: [F64]) -> Column { entries.map(re => Number { re }) }

fn turned(column: Column, degrees: F64) -> Column {
  column.map(x => x.times(plain.phase(degrees.to_radians())))
}

fn expect_only_the_repeat_lost(matrix: Matrix) {
  layout = Layout.new(4, 3, [0])
  feedback = encode_with(layout, to_fixed([matrix]), finest)
  sent = to_plain(layout, feedback.matrices)[0]
  expect plain.column_loss(matrix[0], sent[0]) < 0.001
  expect plain.column_loss(matrix[2], sent[2]) < 0.001
  expect feedback.loss.decibels().to_fixed(2) == "1.76"
}

test "a repeated column takes nothing from a later stream, whichever antenna that uses" {
  (first, antenna) = (real([1.0, 0.0, 0.0, 0.0]), each(1..4))
  expect_only_the_repeat_lost([first, first, real(List.filled_by(4, i => F64(Int(i == antenna))))])
}

test "nor does one that's repeated at another phase" {
  first = real([0.5, 0.5, 0.5, 0.5])
  expect_only_the_repeat_lost([first, turned(first, 40.0), real([0.5, -0.5, 0.5, -0.5])])
}
