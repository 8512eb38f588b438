// Each mark is a matrix's last part, which is 0 in a blank.
fn marked(marks: [i16]) -> List<Complex> {
  marks.flat_map(mark => [Complex {}, Complex { im: mark }])
}

fn fill(frequencies: [i16], marks: [i16]) -> Filling {
  fill_blanks(Layout.new(2, 1, frequencies), marked(marks))
}

test "no sources are listed if there are no blanks" {
  expect fill([0, 1, 500], [1, 2, 3]) == :no_blanks
}

test "a blank takes the nearest measured matrix, by the frequencies' numbers" {
  expect fill([0, 1, 2, 3], [1, 0, 0, 2]) == :sources([0, 0, 3, 3])
  expect fill([0, 5, 6], [1, 0, 2]) == :sources([0, 2, 2])
  expect fill([0, 1, 2, 3], [0, 1, 2, 0]) == :sources([1, 1, 2, 2])
}

test "of two that are equally near, it takes the lower" {
  expect fill([-1, 0, 1], [1, 0, 2]) == :sources([0, 0, 2])
}

test "a blank with no measured neighbor has no source, even beside one that's filled" {
  expect fill([-64, -63, 0, 63, 64], [0, 0, 1, 0, 0]) == :sources([none, 2, 2, 2, none])
  expect fill([-32_768, 32_767], [1, 0]) == :sources([0, none])
  expect fill([3, 4], [0, 0]) == :sources([none, none])
}
