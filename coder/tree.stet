// Every group that a map could keep, numbered so that tables can have a row for each.

import ./layout { Group, Layout }
import ./maps { groups_of, halves, is_map, progress }

part proofs/tree

// The groups of width 64 that the frequencies' numbers have room for.
const max_roots = 1024

// The groups of width 64 come first, then their halves, then the halves of those, and so on. So
// neighbors in the list are of much the same size, and share a batch well.
internal type Tree {
  internal readonly groups: List<Group>,
  internal readonly root_count: Size,
  // The number of each group's lower half, if it has halves. The upper one is the next.
  internal readonly lowers: List<Size>,
}
  claim 1 <= @root_count <= max_roots and @root_count <= @groups.size <= 128 * max_roots
  claim @lowers.size == @groups.size
  claim every node, group in @groups {
    group.size() <= 64 and has_halves(@groups, node, @lowers[node])
  }

internal fn Tree.new(layout: Layout) -> Tree {
  claim result.is_for(layout)

  spec roots = layout.groups(:by_64)
  proof roots_are_few(layout)
  var groups = copy layout.groups(:by_64), lowers = List<Size>()
  while lowers.size < groups.size {
    invariant lowers.size <= groups.size and roots.is_prefix_of(groups)
    invariant lowers.size + family_size(groups[lowers.size..]) == family_size(roots)
    invariant every each in groups { layout.has_group(each) }
    invariant every node in 0..lowers.size { has_halves(groups, node, lowers[node]) }
    decreases 128 * max_roots - lowers.size

    group = groups[lowers.size]
    lowers.push(groups.size)
    if group.size() > 1 {
      (lower, upper) = halves(group)
      groups.extend([lower, upper])
    }
  }

  Tree { groups, root_count: layout.groups(:by_64).size, lowers }
}

// The numbers of the groups that a map keeps, lowest group first.
internal fn Tree.kept_by(self, map: [Bool]) -> List<Size> {
  proved require @is_map(map)

  claim result == @nodes_of(map)

  var kept = List<Size>(), waiting = List.filled_by(@root_count, i => Size(@root_count - 1 - i))
  for at, is_cut in map {
    invariant @walk(map[..at]) is some(walk) and walk.kept == kept and walk.waiting == waiting

    proof first_bits_walk(self, map, at + 1)
    node = waiting.pop() else panic("a map has no bits to spare")
    if is_cut { waiting.extend([@lowers[node] + 1, @lowers[node]]) } else { kept.push(node) }
  }

  kept
}

// The rest of this file is only for claims.

internal spec fn Tree.is_for(self, layout: Layout) -> Bool {
  @groups[..@root_count] == layout.groups(:by_64)
    and every group in @groups { layout.has_group(group) }
}

// These say what maps.stet's `is_map`, `groups_of` and `progress` do, by the groups' numbers.
internal spec fn Tree.is_map(self, map: [Bool]) -> Bool {
  @walk(map) is some(walk) and walk.waiting.is_empty()
}

internal spec fn Tree.nodes_of(self, map: [Bool]) -> [Size] {
  if @walk(map) is some(walk) { walk.kept } else { [] }
}

internal spec data Walk { kept: [Size], waiting: [Size] }

internal spec fn Tree.walk(self, bits: [Bool]) -> Walk? {
  claim if result is some(walk) {
    (every node in walk.kept { node < @groups.size })
      and every node in walk.waiting { node < @groups.size }
  }

  is_cut = bits.last() else return Walk { kept: [], waiting: @roots() }
  before = try @walk(bits[..bits.size - 1])
  node = try before.waiting.last()
  rest = before.waiting[..before.waiting.size - 1]
  if not is_cut { return Walk { kept: before.kept + [node], waiting: rest } }
  if @groups[node].size() == 1 { return none }
  Walk { kept: before.kept, waiting: rest + [Size(@lowers[node] + 1), @lowers[node]] }
}

// The numbers of the groups of width 64, with the lowest last.
internal spec fn Tree.roots(self) -> [Size] {
  claim result.size == @root_count and every i, node in result { node == @root_count - 1 - i }

  range_list(0, @root_count).map(i => Size(max(0, @root_count - 1 - i)))
}
