import random
import ./layout { Frequency, Layout }

// `shares` has the cuts within each group that has a bit, in the order of the bits.
data Candidate { map: List<Bool> = [], lost: Int = 0, cuts: Int = 0, shares: List<Int> = [] }

fn joined(lowers: [Candidate], uppers: [Candidate]) -> List<Candidate> {
  lowers.flat_map(a => uppers.map(b => Candidate {
    map: a.map + b.map,
    lost: a.lost + b.lost,
    cuts: a.cuts + b.cuts,
    shares: a.shares + b.shares,
  }))
}

fn candidates_within(tree: Tree, losses: [Size], node: Size) -> List<Candidate> {
  var all: List<Candidate> = [Candidate { map: [false], lost: losses[node], shares: [0] }]
  if tree.groups[node].size() == 1 { return all }
  lower = tree.lowers[node]
  for both in joined(
    candidates_within(tree, losses, lower),
    candidates_within(tree, losses, lower + 1),
  ) {
    cuts = both.cuts + 1
    all.push(Candidate {
      map: [true] + both.map,
      lost: both.lost,
      cuts,
      shares: [cuts] + both.shares,
    })
  }

  all
}

// With few different losses there are many ties, and cuts that make things worse.
test "best_map finds the map that a plain search of every map does, whatever the losses" (
  seed: u32,
) {
  var rng = random.new(seed), frequencies = List<Frequency>()
  root_count = rng.between(1, 4)
  for root in 0..root_count {
    for i in 0..rng.between(1, 12 / root_count) { frequencies.push(i16(100 * root + i)) }
  }

  tree = Tree.new(Layout.new(2, 1, frequencies))
  spread = [2, 3, 1 << 30][rng.below(3)]
  losses = tree.groups.map(group => Size(rng.below(spread) * group.size()))
  var all: List<Candidate> = [Candidate {}]
  for root in 0..root_count { all = joined(all, candidates_within(tree, losses, root)) }

  all.sort_by(candidate => (candidate.lost, candidate.cuts, candidate.shares.map(cuts => -cuts)))
  for most_cuts in 0..=frequencies.size {
    best = all.first_where(candidate => candidate.cuts <= most_cuts) else panic("one cuts nothing")
    expect best_map(tree, losses, most_cuts)
      == BestMap { map: best.map, cuts: best.cuts, lost: best.lost }
  }
}
