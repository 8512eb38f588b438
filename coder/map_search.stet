// Finds the map that loses the least, given what each group would lose.
//
// Every cut costs the same bits, so this is a knapsack problem on a tree. A cut can gain nothing
// itself and still lead to one that does, so taking the best next cut won't do. Instead each group
// gets a table of the least that it can lose, for each number of cuts within it.

import ./loss { most_group_loss }
import ./tree { Tree }

part proofs/map_search

internal data BestMap { map: List<Bool>, cuts: Size, lost: Int }

// The cuts that are to be made within a group.
data Share { node: Size, cuts: Size }

// `losses` has a loss for each of the tree's groups. A tie goes to fewer cuts, and then to lower
// ones.
internal fn best_map(tree: Tree, losses: [Size], most_cuts: Int) -> BestMap {
  require losses.size >= tree.groups.size, most_cuts >= 0
  proved require every lost in losses { lost <= most_group_loss }

  claim tree.is_map(result.map) and result.cuts <= most_cuts
  claim tree.nodes_of(result.map).size == tree.root_count + result.cuts
  claim result.lost == nodes_loss(losses, tree.nodes_of(result.map))
  claim every other: List<Bool> {
    if tree.is_map(other) and tree.nodes_of(other).size <= tree.root_count + most_cuts {
      result.lost <= nodes_loss(losses, tree.nodes_of(other))
    }
  }

  tables = group_tables(tree, losses)
  tails = tail_tables(tree, tables, most_cuts)
  whole = tails[tree.root_count]
  cuts = whole.find_min_by(lost => lost) else panic("no table is empty")
  shares = root_shares(tree, tables, tails, cuts, proof_only(most_cuts))
  map = map_of(tree, proof_only(losses), tables, shares)
  prove every other: List<Bool> {
    if tree.is_map(other) and tree.nodes_of(other).size <= tree.root_count + most_cuts {
      whole[cuts] <= nodes_loss(losses, tree.nodes_of(other))
    }
  } by {
    nodes = tree.nodes_of(other)
    no_map_is_better(
      tree,
      losses,
      tables,
      tails,
      most_cuts,
      other,
      [],
      nodes.size - tree.root_count,
      nodes_loss(losses, nodes),
    )
  }

  BestMap { map, cuts, lost: whole[cuts] }
}

fn group_tables(tree: Tree, losses: [Size]) -> List<List<Int>> {
  require losses.size >= tree.groups.size
  proved require every lost in losses { lost <= most_group_loss }

  claim are_tables(tree, losses, result) and are_small(tree, result)

  var tables = List.filled(tree.groups.size, List<Int>())
  for node in reverse 0..tree.groups.size {
    invariant every done in node..tree.groups.size { has_table(tree, losses, tables, done) }

    var table: List<Int> = [losses[node]]
    if tree.groups[node].size() > 1 {
      lower = tree.lowers[node]
      table.append(combined(tables[lower], tables[lower + 1], tree.groups[node].size() - 1))
    }

    tables[node] = table
  }

  tables
}

// Item n is the table for the highest n groups of width 64 together.
fn tail_tables(tree: Tree, tables: [List<Int>], most_cuts: Int) -> List<List<Int>> {
  require most_cuts >= 0
  proved require are_small(tree, tables)

  claim are_tails(tree, tables, result, most_cuts, tree.root_count)

  var tails: List<List<Int>> = [[0]]
  for n in 0..tree.root_count {
    invariant are_tails(tree, tables, tails, most_cuts, n)

    lower = tables[tree.root_count - 1 - n]
    tails.push(combined(lower, tails[n], min(lower.size + tails[n].size - 2, most_cuts) + 1))
  }

  tails
}

// The first `size` items of the table for two parts together. A wide band spends its time here.
simd fn combined(lower: [Int], upper: [Int], size: Size) -> List<Int> {
  require size < lower.size + upper.size, lower.size > 0, upper.size > 0
  proved require is_bounded(lower, 1 << 60) and is_bounded(upper, 1 << 60)

  claim result.size == size and every cuts in 0..size { is_least(result[cuts], lower, upper, cuts) }

  var least = List.filled(size, Int.max_value())
  for i in 0..min(lower.size, size) {
    invariant every cuts in 0..size {
      is_unbeaten(least[cuts], lower, upper, cuts, i)
        and (least[cuts] == Int.max_value() or is_reached(least[cuts], lower, upper, cuts))
    }

    improve(edit least, i, lower[i], upper)
  }

  least
}

// Tries each number of cuts in the upper part, beside `first` cuts that lose `lost` in the lower.
inline fn improve(edit least: [Int], first: Size, lost: Int, upper: [Int]) {
  require first < least.size
  proved require 0 <= lost <= 1 << 60 and is_bounded(upper, 1 << 60)

  claim every cuts in 0..least.size {
    least[cuts]
      == if 0 <= cuts - first < upper.size {
        min((old least)[cuts], lost + upper[cuts - first])
      } else {
        (old least)[cuts]
      }
  }

  count = min(upper.size, least.size - first)
  edit sums = least[first..first + count]
  for j in 0..count { sums[j] = min(sums[j], lost +% upper[j]) }
}

// How many of `cuts` are best made in the lower of two parts. A tie gives it more.
fn lower_share(lower: [Int], upper: [Int], cuts: Size) -> Size {
  require cuts + 1 < lower.size + upper.size, lower.size > 0, upper.size > 0
  proved require is_bounded(lower, 1 << 60) and is_bounded(upper, 1 << 60)

  claim result < lower.size and 0 <= cuts - result < upper.size
  claim is_unbeaten(lower[result] + upper[cuts - result], lower, upper, cuts, lower.size)

  var best: Size = max(0, cuts + 1 - upper.size)
  for i in best + 1..min(lower.size, cuts + 1) {
    if lower[i] + upper[cuts - i] <= lower[best] + upper[cuts - best] { best = i }
  }

  best
}

// Shares `cuts` among the groups of width 64, and lists the lowest last.
fn root_shares(
  tree: Tree,
  tables: [List<Int>],
  tails: [List<Int>],
  cuts: Size,
  most_cuts: ProofOnly<Int>,
) -> List<Share> {
  proved require are_small(tree, tables)
    and are_tails(tree, tables, tails, most_cuts, tree.root_count)
  proved require cuts < tails[tree.root_count].size

  claim are_shares(result, tree.roots(), tables) and cuts_in(result) == cuts
  claim shares_loss(tables, result) == tails[tree.root_count][cuts]

  var shares = List.filled(tree.root_count, Share { node: 0, cuts: 0 }), left = cuts
  for n in reverse 0..tree.root_count {
    invariant left < tails[n].size and cuts_in(shares[n..]) + left == cuts
    invariant shares_loss(tables, shares[n..]) + tails[n][left] == tails[tree.root_count][cuts]

    node = tree.root_count - 1 - n
    prove is_tail(tails[n + 1], tables[node], tails[n], most_cuts)
    shares[n] = Share { node, cuts: lower_share(tables[node], tails[n], left) }
    left -= shares[n].cuts
  }

  shares
}

fn map_of(
  tree: Tree,
  losses: ProofOnly<[Size]>,
  tables: [List<Int>],
  shares: [Share],
) -> List<Bool> {
  proved require are_tables(tree, losses, tables) and are_small(tree, tables)
  proved require are_shares(shares, tree.roots(), tables)

  claim leads_to(tree, losses, tables, result, [], cuts_in(shares), shares_loss(tables, shares))

  var map = List<Bool>(), waiting = copy shares
  while waiting.pop() is some(share) {
    invariant leads_to(
      tree,
      losses,
      tables,
      map,
      waiting,
      cuts_in(shares),
      shares_loss(tables, shares),
    )
    decreases waiting.size + 2 * cuts_in(waiting)

    prove has_table(tree, losses, tables, share.node)
    map.push(share.cuts > 0)
    if share.cuts > 0 {
      (lower, left) = (tree.lowers[share.node], share.cuts - 1)
      cuts = lower_share(tables[lower], tables[lower + 1], left)
      waiting.extend([Share { node: lower + 1, cuts: left - cuts }, Share { node: lower, cuts }])
    }
  }

  map
}

// The rest of this file is only for claims.

internal spec fn nodes_loss(losses: [Size], nodes: [Size]) -> Int {
  nodes.sum(node => losses.get(node) else 0)
}
