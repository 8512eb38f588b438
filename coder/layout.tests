fn grouped(frequencies: [Frequency], grouping: Grouping) -> List<List<Frequency>> {
  groups = Layout.new(2, 1, frequencies).groups(grouping)
  groups.map(group => copy frequencies[group.start..group.end])
}

test "a layout that makes no sense is refused" {
  expect Layout.new(1, 1, [0]) fails :antennas(1)
  expect Layout.new(9, 1, [0]) fails :antennas(9)
  expect Layout.new(4, 0, [0]) fails :streams(0)
  expect Layout.new(4, 5, [0]) fails :streams(5)
  expect Layout.new(4, 2, []) fails :no_frequencies
  expect Layout.new(4, 2, [1, 3, 3]) fails :out_of_order(3)
  expect Layout.new(4, 2, [1, 3, 2]) fails :out_of_order(2)
}

test "a layout has the groups that were worked by hand" {
  expect grouped([-2, -1, 1, 2], :by_1) == [[-2], [-1], [1], [2]]
  expect grouped([-2, -1, 1, 2], :by_2) == [[-2, -1], [1, 2]]
  expect grouped([-2, -1, 1, 2], :by_4) == [[-2, -1, 1], [2]]
  expect grouped([7], :by_64) == [[7]]
}

test "a group doesn't reach across a wide gap" {
  expect grouped([0, 1, 50, 51, 52, 53, 54], :by_4) == [[0, 1], [50, 51, 52, 53], [54]]
  expect grouped([-32_768, 32_767], :by_64) == [[-32_768], [32_767]]
}

test "every frequency is in one group, with its neighbors" (gaps: List<u8>, grouping: Grouping) {
  var frequencies: List<Frequency> = [-100]
  for i, gap in gaps.first_items(1000) { frequencies.push(frequencies[i] + 1 + i16(gap % 20)) }

  groups = grouped(frequencies, grouping)
  expect groups.flat_map(group => copy group) == frequencies
  expect groups.all(group => group[group.size - 1] - group[0] < grouping.width)
}
