// How the map, the tree's losses and the report fit together.

part of adaptive

// To a proof, this is none if the call doesn't return.
fn made_tree(layout: Layout) -> Tree? { Tree.new(layout) }

// What the uneven report with this precision and map loses.
internal spec fn map_loss(band: Band, precision: Precision, map: [Bool]) -> Int {
  tree = made_tree(band.layout) else return 0
  tree.nodes_of(map).sum(node => node_loss(band, tree, precision, node))
}

// Its bytes.
internal spec fn map_report_size(layout: Layout, precision: Precision, map: [Bool]) -> Int {
  angle_bits = groups_of(layout, map).size * layout.shape.rotation_count() * (2 * precision + 2)
  (8 + map.size + angle_bits).ceil_div(8)
}

internal spec fn map_fits(
  layout: Layout,
  precision: Precision,
  map: [Bool],
  bit_limit: Int,
) -> Bool {
  is_map(layout, map) and 8 * map_report_size(layout, precision, map) <= bit_limit
}

// Whether a trial's map fits, and loses what the trial says.
spec fn is_true_of_map(trial: MapTrial, band: Band, bit_limit: Int) -> Bool {
  map_fits(band.layout, trial.precision, trial.best.map, bit_limit)
    and trial.best.lost == map_loss(band, trial.precision, trial.best.map)
}

// Whether no map that fits at this precision loses less than `trial`.
spec fn is_unbeaten(trial: MapTrial?, band: Band, precision: Precision, bit_limit: Int) -> Bool {
  every map: List<Bool> {
    if map_fits(band.layout, precision, map, bit_limit) {
      trial is some(winner) and winner.best.lost <= map_loss(band, precision, map)
    }
  }
}

proof fn cuts_decide_fit(layout: Layout, precision: Precision, map: [Bool], bit_limit: Int) {
  require is_map(layout, map), Int.min_value() <= bit_limit <= Int.max_value()

  spec cuts = groups_of(layout, map).size - layout.groups(:by_64).size
  claim 0 <= cuts <= layout.frequencies.size
  claim map_fits(layout, precision, map, bit_limit)
    == (most_cuts(layout, precision, bit_limit) is some(allowed) and cuts <= allowed)

  maps_are_short(layout, map)
  per_cut = 2 + layout.shape.rotation_count() * (2 * precision + 2)
  spare = bit_limit.floor_div(8) * 8 - uneven_bits(layout, precision, 0)
  prove map_fits(layout, precision, map, bit_limit) == (cuts * per_cut <= spare)
  prove if spare >= 0 { (cuts * per_cut <= spare) == (cuts <= spare / per_cut) }
}

proof fn losses_add_up(band: Band, tree: Tree, precision: Precision, losses: [Size], map: [Bool]) {
  require made_tree(band.layout) == tree, losses.size >= tree.groups.size
  require are_losses(losses, band, tree, precision)

  claim nodes_loss(losses, tree.nodes_of(map)) == map_loss(band, precision, map)
}

internal proof fn no_map_is_shorter(layout: Layout, precision: Precision, map: [Bool]) {
  require is_map(layout, map)

  claim report_size(layout, Setting { precision: 1, grouping: :by_64 })
    <= map_report_size(layout, precision, map)

  maps_are_short(layout, map)
}

proof fn more_bits_are_better(band: Band, fewer: Int, more: Int, tight: Int, loose: Int) {
  require fewer <= more, is_best(tight, band, fewer), is_best(loose, band, more)

  about is_best(tight, band, fewer), is_best(loose, band, more)
  claim loose <= tight
}
