test "a band lists sources only if it has blanks" {
  layout = Layout.new(2, 1, [0, 1, 2])
  measured: List<Complex> = [Complex { re: one }, Complex {}]
  whole = measured + measured + measured
  expect Band.new(layout, whole).sources is none

  blanked = measured + [Complex {}, Complex {}] + measured
  expect Band.new(layout, blanked).sources is some(sources) and sources == [0, 0, 2]
}
