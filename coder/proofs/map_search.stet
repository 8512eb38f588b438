// Why no map loses less than the tables say, and the one that's read off them loses just that.

part of map_search

// The most that a group of width 64 can lose, however it's cut.
const most_root_loss = 64 * most_group_loss

// Whether no way of sharing `cuts` between two parts loses less than `lost`, among those that give
// the lower one fewer than `count`.
spec fn is_unbeaten(lost: Int, lower: [Int], upper: [Int], cuts: Int, count: Int) -> Bool {
  every i in 0..min(count, lower.size) {
    if 0 <= cuts - i < upper.size { lost <= lower[i] + upper[cuts - i] }
  }
}

spec fn is_reached(lost: Int, lower: [Int], upper: [Int], cuts: Int) -> Bool {
  any i in 0..lower.size {
    0 <= cuts - i < upper.size and lost == lower[i] + upper[cuts - i]
  }
}

spec fn is_least(lost: Int, lower: [Int], upper: [Int], cuts: Int) -> Bool {
  is_unbeaten(lost, lower, upper, cuts, lower.size) and is_reached(lost, lower, upper, cuts)
}

spec fn is_bounded(table: [Int], most: Int) -> Bool {
  every lost in table { 0 <= lost <= most }
}

spec fn has_table(tree: Tree, losses: [Size], tables: [List<Int>], node: Int) -> Bool {
  0 <= node < tree.groups.size
    and tables.size == tree.groups.size
    and losses.size >= tree.groups.size
    and tables[node].size == tree.groups[node].size()
    and is_bounded(tables[node], tables[node].size * most_group_loss)
    and tables[node][0] == losses[node]
    and every cuts in 1..tables[node].size {
      is_least(
        tables[node][cuts],
        tables[tree.lowers[node]],
        tables[tree.lowers[node] + 1],
        cuts - 1,
      )
    }
}

spec fn are_tables(tree: Tree, losses: [Size], tables: [List<Int>]) -> Bool {
  tables.size == tree.groups.size
    and every node in 0..tree.groups.size { has_table(tree, losses, tables, node) }
}

spec fn are_small(tree: Tree, tables: [List<Int>]) -> Bool {
  tables.size == tree.groups.size
    and every table in tables { 1 <= table.size <= 64 and is_bounded(table, most_root_loss) }
}

spec fn is_tail(tail: [Int], lower: [Int], upper: [Int], most_cuts: Int) -> Bool {
  tail.size == min(lower.size + upper.size - 2, most_cuts) + 1
    and every cuts in 0..tail.size { is_least(tail[cuts], lower, upper, cuts) }
}

// Whether these are the first `count` + 1 tails.
spec fn are_tails(
  tree: Tree,
  tables: [List<Int>],
  tails: [List<Int>],
  most_cuts: Int,
  count: Int,
) -> Bool {
  tables.size == tree.groups.size
    and 0 <= count <= tree.root_count
    and tails.size == count + 1
    and tails[0] == [0]
    and (every n, tail in tails {
      1 <= tail.size <= 64 * n + 1 and is_bounded(tail, n * most_root_loss)
    })
    and every n in 0..count {
      is_tail(tails[n + 1], tables[tree.root_count - 1 - n], tails[n], most_cuts)
    }
}

// Whether there's a share for each of these groups, which it has room for.
spec fn are_shares(shares: [Share], nodes: [Size], tables: [List<Int>]) -> Bool {
  shares.size == nodes.size and every i, share in shares {
    share.node == nodes[i] and share.node < tables.size and share.cuts < tables[share.node].size
  }
}

spec fn cuts_in(shares: [Share]) -> Int {
  claim result >= 0

  shares.sum(share => share.cuts)
}

spec fn share_loss(tables: [List<Int>], share: Share) -> Int {
  if share.node < tables.size and share.cuts < tables[share.node].size {
    tables[share.node][share.cuts]
  } else {
    0
  }
}

spec fn shares_loss(tables: [List<Int>], shares: [Share]) -> Int {
  shares.sum(share => share_loss(tables, share))
}

// Whether a map that begins with `bits`, and goes on to make the cuts in `shares` as well as they
// can be made, has this many cuts and this loss.
spec fn leads_to(
  tree: Tree,
  losses: [Size],
  tables: [List<Int>],
  bits: [Bool],
  shares: [Share],
  cuts: Int,
  lost: Int,
) -> Bool {
  tree.walk(bits) is some(walk)
    and are_shares(shares, walk.waiting, tables)
    and cuts == walk.kept.size + shares.size + cuts_in(shares) - tree.root_count
    and lost == nodes_loss(losses, walk.kept) + shares_loss(tables, shares)
}

proof fn tails_are_least(
  tree: Tree,
  tables: [List<Int>],
  tails: [List<Int>],
  most_cuts: Int,
  shares: [Share],
  n: Int,
) {
  require are_tails(tree, tables, tails, most_cuts, tree.root_count),
    are_shares(shares, tree.roots(), tables)
  require 0 <= n <= tree.root_count, cuts_in(shares[..n]) <= most_cuts

  claim cuts_in(shares[..n]) < tails[n].size
    and tails[n][cuts_in(shares[..n])] <= shares_loss(tables, shares[..n])

  if n > 0 {
    tails_are_least(tree, tables, tails, most_cuts, shares, n - 1)
  }
}

// Taking back a map's last bit never raises the loss that it leads to, and so on back to no bits.
proof fn no_map_is_better(
  tree: Tree,
  losses: [Size],
  tables: [List<Int>],
  tails: [List<Int>],
  most_cuts: Int,
  bits: [Bool],
  shares: [Share],
  cuts: Int,
  lost: Int,
) {
  require are_tables(tree, losses, tables),
    are_tails(tree, tables, tails, most_cuts, tree.root_count)
  require leads_to(tree, losses, tables, bits, shares, cuts, lost), cuts <= most_cuts
  decreases bits.size

  claim 0 <= cuts < tails[tree.root_count].size and tails[tree.root_count][cuts] <= lost

  if bits.size == 0 {
    tails_are_least(tree, tables, tails, most_cuts, shares, tree.root_count)
  } else if tree.walk(bits[..bits.size - 1]) is some(before) {
    (earlier, node) = (bits[..bits.size - 1], before.waiting[before.waiting.size - 1])
    prove has_table(tree, losses, tables, node)
    if bits[bits.size - 1] {
      (rest, upper, lower) =
        (shares[..shares.size - 2], shares[shares.size - 2], shares[shares.size - 1])
      whole = Share { node, cuts: lower.cuts + upper.cuts + 1 }
      prove is_least(
        tables[node][whole.cuts],
        tables[lower.node],
        tables[upper.node],
        whole.cuts - 1,
      )
      gain = shares_loss(tables, shares) - shares_loss(tables, rest + [whole])
      prove gain >= 0
      no_map_is_better(
        tree,
        losses,
        tables,
        tails,
        most_cuts,
        earlier,
        rest + [whole],
        cuts,
        lost - gain,
      )
    } else {
      no_map_is_better(
        tree,
        losses,
        tables,
        tails,
        most_cuts,
        earlier,
        shares + [Share { node, cuts: 0 }],
        cuts,
        lost,
      )
    }
  }
}
