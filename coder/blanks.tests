// Each matrix is told apart by its last part, which is 0 in a blank.
fn marked(marks: [i16]) -> List<Complex> {
  marks.flat_map(mark => [Complex {}, Complex { im: mark }])
}

fn fill(frequencies: [i16], marks: [i16]) -> Filling {
  fill_blanks(Layout.new(2, 1, frequencies), marked(marks))
}

test "nothing is copied if there are no blanks" {
  expect fill([0, 1, 500], [1, 2, 3]) == :no_blanks
}

test "a blank takes the nearest measured matrix, by the frequencies' numbers" {
  expect fill([0, 1, 2, 3], [1, 0, 0, 2]) == :filled(marked([1, 1, 2, 2]))
  expect fill([0, 5, 6], [1, 0, 2]) == :filled(marked([1, 2, 2]))
  expect fill([0, 1, 2, 3], [0, 1, 2, 0]) == :filled(marked([1, 1, 2, 2]))
}

test "of two that are equally near, it takes the lower" {
  expect fill([-1, 0, 1], [1, 0, 2]) == :filled(marked([1, 1, 2]))
}

test "a blank with no measured neighbor stays blank, even beside one that's filled" {
  expect fill([-64, -63, 0, 63, 64], [0, 0, 1, 0, 0]) == :filled(marked([0, 1, 1, 1, 0]))
  expect fill([-32_768, 32_767], [1, 0]) == :filled(marked([1, 0]))
  expect fill([3, 4], [0, 0]) == :filled(marked([0, 0]))
}
