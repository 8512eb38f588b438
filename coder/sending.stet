// The last steps in making a report of either kind.

import ./bands { Band }
import ./columns { are_short_matrices }
import ./decoder { decode, follow_groups }
import ./layout { Group, Layout }
import ./loss { Loss, is_true_loss, true_loss, true_loss_is_small }
import ./maps { groups_of, is_map }
import ./matrices { Complex, are_expanded, column_at, rotations_size }
import ./model
import ./report {
  Format, bits_after_header, is_report_for, is_uneven_report, pack, packed_rotations_are_reported,
}
import ./rotations { Rotations, have_small_tilts }
import ./setting { Kind, Precision, Setting }
import ./vectors { dot }

// A report, the matrices that the other end gets from it, and their loss.
internal data Sent { report: List<u8>, matrices: List<Complex>, loss: Loss }

// Packs the groups' `rotations`, which lose `lost`, and decodes them as the other end will.
internal fn send(
  band: Band,
  kind: Kind,
  format: Format,
  map: [Bool],
  rotations: [Rotations],
  lost: Int,
) -> Sent {
  spec groups = groups_in(band.layout, kind, map)

  require format.shape == band.layout.shape, map.size == format.map_bits
  require rotations.size == rotations_size(format.shape, format.group_count)
  proved require have_small_tilts(rotations) and format.group_count == groups.size
  proved require if kind == :uneven { is_map(band.layout, map) } else { map.size == 0 }
  proved require is_lost_by(lost, band, groups, rotations, format.precision)

  claim result.report.size == format.size() and bits_after_header(result.report, map.size) == map
  claim is_report_of(band.layout, kind, format, result.report)
  claim decode(band.layout, result.report) == result.matrices
  claim result.loss.lost == lost
    and is_true_loss(result.loss, band.layout, band.matrices, result.matrices)

  report = pack(kind, format, map, rotations)
  prove is_report_of(band.layout, kind, format, report)
  matrices = decode(band.layout, report) catch _ { panic("a packed report is well formed") }

  prove follow_groups(matrices, groups, report, format)
  proof packed_rotations_are_reported(report, rotations, format, groups.size)
  prove are_expanded(matrices, format.shape, groups, rotations, format.precision, groups.size)
  proof decoded_matrices_are_short(band.layout, matrices)
  proof true_loss_is_small(band.layout, band.matrices, matrices)
  Sent { report, matrices, loss: Loss { lost, possible: band.power } }
}

// The rest of this file is only for claims.

spec fn groups_in(layout: Layout, kind: Kind, map: [Bool]) -> [Group] {
  if kind is :even(grouping) { layout.groups(grouping) } else { groups_of(layout, map) }
}

spec fn is_report_of(layout: Layout, kind: Kind, format: Format, report: [u8]) -> Bool {
  match kind {
    :even(grouping) =>
      is_report_for(layout, Setting { precision: format.precision, grouping }, report)
    :uneven => is_uneven_report(layout, format, report)
  }
}

// Whether the matrices that the groups' rotations describe lose just this.
internal spec fn is_lost_by(
  lost: Int,
  band: Band,
  groups: [Group],
  rotations: [Rotations],
  precision: Precision,
) -> Bool {
  shape = band.layout.shape
  every actual: List<Complex> {
    if are_expanded(actual, shape, groups, rotations, precision, groups.size) {
      lost == true_loss(shape, band.matrices, actual, band.layout.frequencies.size)
    }
  }
}

proof fn decoded_matrices_are_short(layout: Layout, matrices: [Complex]) {
  require matrices.size == layout.entry_count(), decoder.are_within_tolerance(layout, matrices)

  claim are_short_matrices(matrices, layout.shape, layout.frequencies.size)

  prove every position in 0..layout.frequencies.size {
    every stream in 0..layout.shape.streams {
      vectors.power(column_at(matrices, layout.shape, position, stream)) <= 17 << 24
    }
  } by {
    column = column_at(matrices, layout.shape, position, stream)
    vectors.parts_are_within(
      dot(column, column).minus(model.ideal_dot(stream, stream, 28)),
      (1 << 28) * 6 / 1000,
    )
  }
}
