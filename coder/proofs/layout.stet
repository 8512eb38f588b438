// Why wider groups are never more numerous.

part of layout

internal proof fn widest_groups_are_fewest(layout: Layout, grouping: Grouping) {
  claim layout.groups(:by_64).size <= layout.groups(grouping).size

  (wide, narrow) = (layout.groups(:by_64), layout.groups(grouping))
  if wide.size > narrow.size { wide_groups_stay_ahead(layout, grouping, narrow.size - 1) }
}

proof fn wide_groups_stay_ahead(layout: Layout, grouping: Grouping, index: Size) {
  spec wide = layout.groups(:by_64)
  spec narrow = layout.groups(grouping)

  require index + 1 < wide.size, index < narrow.size

  claim wide[index].end >= narrow[index].end

  if index > 0 { wide_groups_stay_ahead(layout, grouping, index - 1) }
}

internal proof fn frequencies_rise(layout: Layout) {
  claim every b in 0..layout.frequencies.size {
    every a in 0..b { layout.frequencies[a] < layout.frequencies[b] }
  }
}
