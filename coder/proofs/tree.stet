// Why following a map through the tree's numbers gives the map's own groups.

part of tree

spec fn has_halves(groups: [Group], node: Int, lower: Int) -> Bool {
  0 <= node < groups.size
    and (groups[node].size() == 1
      or (node < lower < groups.size - 1
        and groups[lower] == halves(groups[node]).0
        and groups[lower + 1] == halves(groups[node]).1))
}

// The groups that these will add up to, counting themselves.
spec fn family_size(groups: [Group]) -> Int {
  claim groups.size <= result

  groups.sum(group => 2 * (group.end - group.start) - 1)
}

proof fn roots_are_few(layout: Layout) {
  spec roots = layout.groups(:by_64)

  claim roots.size <= max_roots and family_size(roots) <= 128 * max_roots

  // Each begins at least 64 above the one before it, and there are only 65,536 numbers.
  prove every i in 0..roots.size {
    layout.frequencies[roots[i].start] >= layout.frequencies[0] + 64 * i
  }
}

internal spec fn Tree.names(self, nodes: [Size], groups: [Group]) -> Bool {
  nodes.size == groups.size and every i, node in nodes { @groups.get(node) == groups[i] }
}

internal proof fn walk_is_progress(tree: Tree, layout: Layout, bits: [Bool]) {
  require tree.is_for(layout)

  claim if progress(layout, bits) is some(done) {
    tree.walk(bits) is some(walk)
      and tree.names(walk.kept, done.kept)
      and tree.names(walk.waiting, done.waiting)
  }

  if bits.size > 0 { walk_is_progress(tree, layout, bits[..bits.size - 1]) }
}

internal proof fn progress_is_walk(tree: Tree, layout: Layout, bits: [Bool]) {
  require tree.is_for(layout)

  claim if tree.walk(bits) is not none { progress(layout, bits) is not none }

  if bits.size > 0 {
    progress_is_walk(tree, layout, bits[..bits.size - 1])
    walk_is_progress(tree, layout, bits[..bits.size - 1])
  }
}

// The tree and the decoder agree on which bits are a map, and on its groups.
internal proof fn maps_agree(tree: Tree, layout: Layout, map: [Bool]) {
  require tree.is_for(layout)

  claim tree.is_map(map) == is_map(layout, map)
  claim if is_map(layout, map) { tree.names(tree.nodes_of(map), groups_of(layout, map)) }

  walk_is_progress(tree, layout, map)
  progress_is_walk(tree, layout, map)
}

proof fn first_bits_walk(tree: Tree, map: [Bool], n: Int) {
  require tree.walk(map) is not none, 0 <= n <= map.size
  decreases map.size - n

  claim tree.walk(map[..n]) is not none

  if n < map.size { first_bits_walk(tree, map, n + 1) }
}
