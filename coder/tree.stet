// Every group that a map could keep, numbered so that tables can have a row for each.

import ./layout { Group, Layout }
import ./maps { halves }

// The groups of width 64 come first, then their halves, then the halves of those, and so on. So
// neighbors in the list are of much the same size, and share a batch well.
internal type Tree {
  internal readonly groups: List<Group>,
  internal readonly root_count: Size,
  // The number of each group's lower half, if it has halves. The upper one is the next.
  internal readonly lowers: List<Size>,
}

internal fn Tree.new(layout: Layout) -> Tree {
  var groups = copy layout.groups(:by_64), lowers = List<Size>()
  while lowers.size < groups.size {
    group = groups[lowers.size]
    lowers.push(groups.size)
    if group.size() > 1 {
      (lower, upper) = halves(group)
      groups.extend([lower, upper])
    }
  }

  Tree { groups, root_count: layout.groups(:by_64).size, lowers }
}

// The numbers of the groups that a map keeps, lowest group first.
internal fn Tree.kept_by(self, map: [Bool]) -> List<Size> {
  var kept = List<Size>(), waiting = List.filled_by(@root_count, i => Size(@root_count - 1 - i))
  for is_cut in map {
    node = waiting.pop() else panic("a map has no bits to spare")
    if is_cut { waiting.extend([@lowers[node] + 1, @lowers[node]]) } else { kept.push(node) }
  }

  kept
}
