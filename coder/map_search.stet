// Finds the map that loses the least, given what each group would lose.
//
// Every cut costs the same bits, so this is a knapsack problem on a tree. A cut can gain nothing
// itself and still lead to one that does, so taking the best next cut won't do. Instead each group
// gets a table of the least that it can lose, for each number of cuts within it.

import ./tree { Tree }

internal data BestMap { map: List<Bool>, cuts: Size, lost: Int }

// The cuts that are to be made within a group.
data Share { node: Size, cuts: Size }

// `losses` has a loss for each of the tree's groups. A tie goes to fewer cuts, and then to lower
// ones.
internal fn best_map(tree: Tree, losses: [Size], most_cuts: Int) -> BestMap {
  tables = group_tables(tree, losses)
  tails = tail_tables(tree, tables, most_cuts)
  whole = tails[tree.root_count]
  cuts = whole.find_min_by(lost => lost) else panic("no table is empty")
  map = map_of(tree, tables, root_shares(tree, tables, tails, cuts))
  BestMap { map, cuts, lost: whole[cuts] }
}

fn group_tables(tree: Tree, losses: [Size]) -> List<List<Int>> {
  var tables = List.filled(tree.groups.size, List<Int>())
  for node in reverse 0..tree.groups.size {
    var table: List<Int> = [losses[node]]
    if tree.groups[node].size() > 1 {
      lower = tree.lowers[node]
      table.append(combined(tables[lower], tables[lower + 1], tree.groups[node].size() - 1))
    }

    tables[node] = table
  }

  tables
}

// Item n is the table for the highest n groups of width 64 together.
fn tail_tables(tree: Tree, tables: [List<Int>], most_cuts: Int) -> List<List<Int>> {
  var tails: List<List<Int>> = [[0]]
  for n in 0..tree.root_count {
    lower = tables[tree.root_count - 1 - n]
    tails.push(combined(lower, tails[n], min(lower.size + tails[n].size - 2, most_cuts) + 1))
  }

  tails
}

// The first `size` items of the table for two parts together. A wide band spends its time here.
simd fn combined(lower: [Int], upper: [Int], size: Size) -> List<Int> {
  var least = List.filled(size, Int.max_value())
  for i in 0..min(lower.size, size) {
    (lost, count) = (lower[i], min(upper.size, size - i))
    edit sums = least[i..i + count]
    for j in 0..count { sums[j] = min(sums[j], lost +% upper[j]) }
  }

  least
}

// How many of `cuts` are best made in the lower of two parts. A tie gives it more.
fn lower_share(lower: [Int], upper: [Int], cuts: Size) -> Size {
  var best: Size = max(0, cuts + 1 - upper.size)
  for i in best + 1..min(lower.size, cuts + 1) {
    if lower[i] + upper[cuts - i] <= lower[best] + upper[cuts - best] { best = i }
  }

  best
}

// Shares `cuts` among the groups of width 64, and lists the lowest last.
fn root_shares(tree: Tree, tables: [List<Int>], tails: [List<Int>], cuts: Size) -> List<Share> {
  var shares = List.filled(tree.root_count, Share { node: 0, cuts: 0 }), left = cuts
  for n in reverse 0..tree.root_count {
    node = tree.root_count - 1 - n
    shares[n] = Share { node, cuts: lower_share(tables[node], tails[n], left) }
    left -= shares[n].cuts
  }

  shares
}

fn map_of(tree: Tree, tables: [List<Int>], shares: [Share]) -> List<Bool> {
  var map = List<Bool>(), waiting = copy shares
  while waiting.pop() is some(share) {
    map.push(share.cuts > 0)
    if share.cuts > 0 {
      (lower, left) = (tree.lowers[share.node], share.cuts - 1)
      cuts = lower_share(tables[lower], tables[lower + 1], left)
      waiting.extend([Share { node: lower + 1, cuts: left - cuts }, Share { node: lower, cuts }])
    }
  }

  map
}
