// Why a map's groups cover the band, and no other map gives the same ones.

part of maps

internal spec fn Cutting.follows(self, layout: Layout) -> Bool {
  progress(layout, @map) is some(done) and done.kept == @kept and done.waiting == @waiting
}

// The kept groups reach up from the band's start, and the waiting ones down from its end, to meet.
spec fn is_tiled(layout: Layout, kept: [Group], waiting: [Group]) -> Bool {
  count = layout.frequencies.size
  (every i, group in kept {
    layout.has_group(group) and group.start == end_of_first(kept, i) and i < group.end
  })
    and (every i, group in waiting {
      layout.has_group(group)
        and group.end == start_of_first(waiting, i, count)
        and group.start + i < count
    })
    and end_of_first(kept, kept.size) == start_of_first(waiting, waiting.size, count)
}

spec fn end_of_first(groups: [Group], n: Int) -> Int {
  if 0 < n <= groups.size { groups[n - 1].end } else { 0 }
}

spec fn start_of_first(groups: [Group], n: Int, top: Int) -> Int {
  if 0 < n <= groups.size { groups[n - 1].start } else { top }
}

proof fn progress_is_tiled(layout: Layout, bits: [Bool]) {
  claim if progress(layout, bits) is some(done) { is_tiled(layout, done.kept, done.waiting) }

  if bits.size > 0 { progress_is_tiled(layout, bits[..bits.size - 1]) }
}

// Each cut adds a group and two bits, and there are never more groups than frequencies.
internal proof fn maps_are_short(layout: Layout, bits: [Bool]) {
  claim if progress(layout, bits) is some(done) {
    layout.groups(:by_64).size <= done.kept.size + done.waiting.size <= layout.frequencies.size
      and bits.size + layout.groups(:by_64).size == 2 * done.kept.size + done.waiting.size
  }

  progress_is_tiled(layout, bits)
  if bits.size > 0 { maps_are_short(layout, bits[..bits.size - 1]) }
}

// Whatever the map, each active frequency is in exactly one group, and only with its neighbors.
internal proof fn maps_cover_the_band(layout: Layout, map: [Bool]) {
  require is_map(layout, map)

  claim layout.is_covered_by(groups_of(layout, map))

  progress_is_tiled(layout, map)
}

// Whether the first `n` bits of a whole map lead to `done`, which then says what the next bit is.
internal spec fn leads_on(layout: Layout, map: [Bool], n: Int, done: Progress) -> Bool {
  groups = groups_of(layout, map)
  done.kept.is_prefix_of(groups)
    and if done.waiting.last() is some(next) {
      0 <= n < map.size
        and done.kept.size < groups.size
        and groups[done.kept.size].size() <= next.size()
        and map[n] == (groups[done.kept.size].size() < next.size())
    } else {
      n == map.size and done.kept == groups
    }
}

internal proof fn first_bits_lead_on(layout: Layout, map: [Bool], n: Int) {
  require is_map(layout, map), 0 <= n <= map.size
  decreases map.size - n

  claim progress(layout, map[..n]) is some(done) and leads_on(layout, map, n, done)

  if n < map.size { first_bits_lead_on(layout, map, n + 1) }
}

// Whether every map that gives these sizes begins with the bits so far.
spec fn is_forced(layout: Layout, sizes: [Int], bits: [Bool]) -> Bool {
  every map: List<Bool> {
    if gives_sizes(layout, map, sizes) { bits.is_prefix_of(map) }
  }
}

proof fn next_bit_is_forced(layout: Layout, sizes: [Int], cutting: Cutting) {
  require cutting.follows(layout), is_forced(layout, sizes, cutting.map)

  claim every map: List<Bool> {
    if gives_sizes(layout, map, sizes) {
      leads_on(layout, map, cutting.map.size, Progress {
        kept: cutting.kept,
        waiting: cutting.waiting,
      })
    }
  } by {
    first_bits_lead_on(layout, map, cutting.map.size)
  }
}
