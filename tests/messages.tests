import steering {
  BadLayout, BadMatrices, BadReport, BadSizes, Direction, Layout, WrongEntryCount, WrongSize,
  decode,
}

test "a refusal says what was wrong" {
  expect "{BadLayout.antennas(9)}" == "there must be 2 to 8 antennas, not 9"
  expect "{BadLayout.out_of_order(-3)}" == "frequency -3 isn't above the one before it"

  count = BadMatrices.wrong_entry_count(WrongEntryCount { expected: 4, found: 2 })
  length = BadMatrices.not_unit_length(Direction { frequency: 9, stream: 1 })
  expect "{count}" == "the layout needs 4 entries, not 2"
  expect "{length}" == "stream 1 at frequency 9 isn't of unit length"

  size = BadReport.wrong_size(WrongSize { expected: 3, found: 2 })
  expect "{size}" == "the report has 2 bytes, where this layout needs 3"
  expect "{BadReport.unknown_setting(0x82)}" == "the header 0x82 names no setting"
  expect "{BadReport.map_runs_out}" == "the report ends before its map does"
  expect "{BadReport.cuts_single(-3)}" == "the map cuts a group that has only frequency -3"

  expect "{BadSizes.too_few}" == "the sizes end before the frequencies do"
  expect "{BadSizes.too_many}" == "the sizes go on after the last frequency"
  expect "{BadSizes.no_such_group(2)}" == "no map gives the size at position 2"
}

test "a layout with too many streams or no frequencies, and an empty report, are refused in words" {
  expect Layout.new(3, 4, [0]) fails BadLayout(problem)
    and "{problem}" == "there must be from 1 stream to one for each antenna, not 4"
  expect Layout.new(2, 1, []) fails BadLayout(problem) and "{problem}" == "no frequency is active"
  expect decode(Layout.new(2, 1, [0]), []) fails BadReport(problem)
    and "{problem}" == "the report is empty"
}
