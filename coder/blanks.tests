// Each mark is a matrix's last part, which is 0 in a blank.
fn marked(marks: [i16]) -> List<Complex> {
  marks.flat_map(mark => [Complex {}, Complex { im: mark }])
}

fn sources_of(frequencies: [i16], marks: [i16]) -> List<Size?> {
  find_sources(Layout.new(2, 1, frequencies), marked(marks))
}

test "a blank takes the nearest measured matrix, by the frequencies' numbers" {
  expect sources_of([0, 1, 2, 3], [1, 0, 0, 2]) == [0, 0, 3, 3]
  expect sources_of([0, 5, 6], [1, 0, 2]) == [0, 2, 2]
  expect sources_of([0, 1, 2, 3], [0, 1, 2, 0]) == [1, 1, 2, 2]
}

test "of two measured matrices that are equally near, a blank takes the lower" {
  expect sources_of([-1, 0, 1], [1, 0, 2]) == [0, 0, 2]
}

test "a blank with no measured neighbor has no source, even beside one that's filled" {
  expect sources_of([-64, -63, 0, 63, 64], [0, 0, 1, 0, 0]) == [none, 2, 2, 2, none]
  expect sources_of([-32_768, 32_767], [1, 0]) == [0, none]
  expect sources_of([3, 4], [0, 0]) == [none, none]
}
