// The map in an uneven report, which says how the groups of width 64 are cut up.
//
// Each group in turn has a bit, which is true if it's cut in two. Its lower half comes next, and
// its upper half once all of the lower one is settled.

import ./layout { Group, Layout }

part proofs/maps

// The lower half takes the odd frequency.
internal fn halves(group: Group) -> (Group, Group) {
  require group.size() > 1

  middle = group.start + group.size().ceil_div(2)
  (Group { start: group.start, end: middle }, Group { start: middle, end: group.end })
}

// Follows a map a bit at a time.
internal type Cutting {
  internal readonly map: List<Bool>,
  internal readonly kept: List<Group>,
  // The groups that have no bit yet, with the lowest last.
  internal readonly waiting: List<Group>,
}

internal fn Cutting.new(layout: Layout) -> Cutting {
  Cutting { map: [], kept: [], waiting: layout.groups(:by_64).reversed() }
}

// The group that the next bit is for, or none if the map is whole.
internal fn Cutting.next(self) -> Group? { copy @waiting.last() }

internal fn Cutting.add(edit self, is_cut: Bool) {
  require @next() is some(next) and (next.size() > 1 or not is_cut)

  group = @waiting.pop() else panic("a group is waiting")
  @map.push(is_cut)
  if is_cut {
    (lower, upper) = halves(group)
    @waiting.extend([upper, lower])
  } else {
    @kept.push(group)
  }
}

// `no_such_group` has the position of the first size that no map could give after those before it.
pub type BadSizes = too_few | too_many | no_such_group(Size)

BadSizes is Shown {
  fn text(self) -> Text {
    match self {
      :too_few => "the sizes end before the frequencies do"
      :too_many => "the sizes go on after the last frequency"
      :no_such_group(position) => "no map gives the size at position {position}"
    }
  }
}

// Returns the map whose groups have these sizes. Halves are always smaller, so there's only one.
internal fn map_for(layout: Layout, sizes: [Int]) -> List<Bool> fails BadSizes {
  claim if succeeds { gives_sizes(layout, result, sizes) }
  claim every map: List<Bool> {
    if gives_sizes(layout, map, sizes) { succeeds and result == map }
  }

  var cutting = Cutting.new(layout)
  while cutting.next() is some(group) {
    invariant cutting.follows(layout) and is_forced(layout, sizes, cutting.map)
    invariant sizes_of(cutting.kept).is_prefix_of(sizes)
    decreases 2 * layout.frequencies.size - cutting.map.size

    proof maps_are_short(layout, cutting.map)
    proof next_bit_is_forced(layout, sizes, cutting)
    size = sizes.get(cutting.kept.size) else fail :too_few
    if not (1 <= size <= group.size()) { fail :no_such_group(cutting.kept.size) }
    cutting.add(is_cut: size < group.size())
  }

  proof next_bit_is_forced(layout, sizes, cutting)
  if cutting.kept.size < sizes.size { fail :too_many }
  cutting.map
}

// The rest of this file is only for claims.

// Whether these bits are a whole map for the layout, with none to spare.
pub spec fn is_map(layout: Layout, map: [Bool]) -> Bool {
  progress(layout, map) is some(done) and done.waiting.is_empty()
}

pub spec fn gives_sizes(layout: Layout, map: [Bool], sizes: [Int]) -> Bool {
  is_map(layout, map) and sizes_of(groups_of(layout, map)) == sizes
}

internal spec fn sizes_of(groups: [Group]) -> [Int] { groups.map(group => group.end - group.start) }

// The groups that a map keeps, lowest first.
internal spec fn groups_of(layout: Layout, map: [Bool]) -> [Group] {
  if progress(layout, map) is some(done) { done.kept } else { [] }
}

internal spec data Progress { kept: [Group], waiting: [Group] }

// Where a map's first bits lead. It's none if they cut a single frequency, or go on past the end.
internal spec fn progress(layout: Layout, bits: [Bool]) -> Progress? {
  is_cut = bits.last() else return Progress { kept: [], waiting: layout.groups(:by_64).reversed() }
  before = try progress(layout, bits[..bits.size - 1])
  group = try before.waiting.last()
  rest = before.waiting[..before.waiting.size - 1]
  if not is_cut {
    return Progress { kept: before.kept + [group], waiting: rest }
  }

  if group.size() == 1 { return none }
  (lower, upper) = halves(group)
  Progress { kept: before.kept, waiting: rest + [upper, lower] }
}
