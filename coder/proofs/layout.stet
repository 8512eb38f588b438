// Why wider groups are never more numerous.

part of layout

internal proof fn widest_groups_are_fewest(layout: Layout, grouping: Grouping) {
  claim layout.groups(:by_64).size <= layout.groups(grouping).size

  (wide, narrow) = (layout.groups(:by_64), layout.groups(grouping))
  if wide.size > narrow.size {
    wide_groups_stay_ahead(layout, grouping, narrow.size - 1)
    prove wide[narrow.size].start == wide[narrow.size - 1].end
  }
}

proof fn wide_groups_stay_ahead(layout: Layout, grouping: Grouping, index: Size) {
  spec wide = layout.groups(:by_64)
  spec narrow = layout.groups(grouping)

  require index + 1 < wide.size, index < narrow.size

  claim wide[index].end >= narrow[index].end

  if index > 0 { wide_groups_stay_ahead(layout, grouping, index - 1) }
  (frequencies, next) = (layout.frequencies, wide[index + 1].start)
  prove narrow[index].start <= wide[index].start < next and next == wide[index].end
  frequencies_rise(frequencies, narrow[index].start, wide[index].start)
  prove frequencies[next] - frequencies[narrow[index].start] >= grouping.width
}

proof fn frequencies_rise(frequencies: [Frequency], low: Size, high: Size) {
  require is_rising(frequencies), low <= high < frequencies.size

  claim frequencies[low] <= frequencies[high]

  if low < high { frequencies_rise(frequencies, low, high - 1) }
}
