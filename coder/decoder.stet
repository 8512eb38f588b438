// What the transmitter does with a report.

import ./layout { Group, Layout, Shape }
import ./maps { groups_of, maps_cover_the_band }
import ./matrices { Complex, column_at, expand, has_matrix }
import ./model { decoded_columns_are_orthonormal, ideal_dot }
import ./report {
  BadReport, Format, bits_after_header, check_size, even_format, is_report_for, is_uneven_report,
  is_well_formed, packed_rotations_are_reported, read_header, read_map, reported_rotations, unpack,
}
import ./setting { Setting }
import ./vectors { dot }

pub fn decode(layout: Layout, report: [u8]) -> List<Complex> fails BadReport {
  claim succeeds == is_well_formed(layout, report)
  claim if succeeds { result.size == layout.entry_count() }
  claim if succeeds { follows_report(layout, report, result) }
  claim if succeeds { are_within_tolerance(layout, result) }

  header = read_header(report)
  match header.kind {
    :uneven => {
      (groups, format) = read_map(layout, header.precision, report)
      proof maps_cover_the_band(layout, bits_after_header(report, format.map_bits))
      read_matrices(layout, groups, format, report)
    }
    :even(grouping) => {
      format = even_format(layout, Setting { precision: header.precision, grouping })
      check_size(format, report)
      read_matrices(layout, layout.groups(grouping), format, report)
    }
  }
}

fn read_matrices(layout: Layout, groups: [Group], format: Format, report: [u8]) -> List<Complex> {
  require report.size == format.size(),
    format.shape == layout.shape,
    format.group_count == groups.size
  proved require layout.is_covered_by(groups)

  claim result.size == layout.entry_count()
  claim follow_groups(result, groups, report, format) and are_within_tolerance(layout, result)

  rotations = unpack(format, report)
  matrices = expand(layout, groups, format.precision, rotations)
  proof packed_rotations_are_reported(report, rotations, format, groups.size)
  proof groups_are_within_tolerance(matrices, groups, report, format, groups.size)
  matrices
}

// The rest of this file is only for the proofs.

// Whether each frequency has the matrix that its own group's bits in the report describe.
pub spec fn follows_report(layout: Layout, report: [u8], matrices: [Complex]) -> Bool {
  (every setting: Setting {
    if is_report_for(layout, setting, report) {
      follow_groups(matrices, layout.groups(setting.grouping), report, even_format(layout, setting))
    }
  })
    and every format: Format {
      if is_uneven_report(layout, format, report) {
        follow_groups(
          matrices,
          groups_of(layout, bits_after_header(report, format.map_bits)),
          report,
          format,
        )
      }
    }
}

internal spec fn follow_groups(
  matrices: [Complex],
  groups: [Group],
  report: [u8],
  format: Format,
) -> Bool {
  every index, group in groups {
    every position in group.start..group.end {
      has_matrix(matrices, format.shape, position, reported_rotations(report, format, index))
    }
  }
}

// Whether each direction's squared length is within 0.006 of 1, and its inner product with each
// other direction at its frequency is within 0.006 of 0.
pub spec fn are_within_tolerance(layout: Layout, matrices: [Complex]) -> Bool {
  every position in 0..layout.frequencies.size {
    is_within_tolerance(matrices, layout.shape, position)
  }
}

// Inner products have 28 bits after the point.
spec fn is_within_tolerance(matrices: [Complex], shape: Shape, position: Int) -> Bool {
  every a in 0..shape.streams {
    every b in 0..shape.streams {
      dot(column_at(matrices, shape, position, a), column_at(matrices, shape, position, b))
        .minus(ideal_dot(a, b, 28))
        .is_within((1 << 28) * 6 / 1000)
    }
  }
}

proof fn groups_are_within_tolerance(
  matrices: [Complex],
  groups: [Group],
  report: [u8],
  format: Format,
  count: Int,
) {
  spec shape = format.shape

  require follow_groups(matrices, groups, report, format), 1 <= count <= groups.size
  require groups[0].start == 0, every i in 1..groups.size { groups[i].start == groups[i - 1].end }

  claim every position in 0..groups[count - 1].end {
    is_within_tolerance(matrices, shape, position)
  }

  if count > 1 {
    groups_are_within_tolerance(matrices, groups, report, format, count - 1)
  }

  (group, rotations) = (groups[count - 1], reported_rotations(report, format, count - 1))
  prove every position in group.start..group.end {
    is_within_tolerance(matrices, shape, position)
  } by {
    matrix_is_within_tolerance(matrices, shape, position, rotations)
  }
}

proof fn matrix_is_within_tolerance(
  matrices: [Complex],
  shape: Shape,
  position: Int,
  rotations: [model.Rotation],
) {
  require has_matrix(matrices, shape, position, rotations), model.are_rotations(rotations)

  claim is_within_tolerance(matrices, shape, position)

  prove every a in 0..shape.streams {
    every b in 0..shape.streams {
      dot(column_at(matrices, shape, position, a), column_at(matrices, shape, position, b))
        .minus(ideal_dot(a, b, 28))
        .is_within((1 << 28) * 6 / 1000)
    }
  } by {
    decoded_columns_are_orthonormal(shape.antennas, a, b, rotations)
  }
}
