// The packed form of a report.
//
//   4 bits    the precision, from 1 to 8
//   4 bits    the base-2 logarithm of the groups' width, from 0 to 6
//   the rest  for each group, each of its rotations: a phase in precision + 2 bits, and then a tilt
//             in precision bits. The code c stands for (c + 1/2) * pi / 2^(precision + 1) radians
//
// Fields are packed from the lowest bit of each byte, and the last byte is padded with zeros.
// There's no checksum, since the radio's frame has one.

import ./fixed_point { lanes }
import ./layout { Layout }
import ./rotations { Rotations, dropped_bits }
import ./setting { Grouping, Precision, Setting, phase_bits, rotation_bits }

pub type BadReport = empty | unknown_setting(u8) | wrong_size(WrongSize)

// Both are in bytes.
pub data WrongSize { expected: Size, found: Size }

BadReport is Shown {
  fn text(self) -> Text {
    match self {
      :empty => "the report is empty"
      :unknown_setting(header) => "the header 0x{header.hex(2)} names no setting"
      :wrong_size(size) =>
        "the report has {size.found} bytes, where this layout needs {size.expected}"
    }
  }
}

const header_size = 1

// The bytes in a report, with its header and padding.
pub fn report_size(layout: Layout, setting: Setting) -> Size {
  rotation_count = layout.groups(setting.grouping).size * layout.shape.rotation_count()
  header_size + (rotation_count * rotation_bits(setting.precision)).ceil_div(8)
}

fn header_of(setting: Setting) -> u8 { u8(setting.precision + 16 * Int(setting.grouping)) }

fn setting_of(header: u8) -> Setting? {
  precision = try Precision.of(header % 16)
  Setting { precision, grouping: try Grouping.all.get(header / 16) }
}

// `rotations` has those of the first 16 groups, one group in each lane, then those of the next 16,
// and so on.
internal fn pack(layout: Layout, setting: Setting, rotations: [Rotations]) -> List<u8> {
  claim result.size == report_size(layout, setting)

  size = report_size(layout, setting)
  per_group = layout.shape.rotation_count()
  precision = setting.precision
  dropped = dropped_bits(precision)

  // With spare bytes at the end, every rotation can be written by one store, with no branch.
  var report = List.filled(size + 4, u8(0))
  report[0] = header_of(setting)
  var at: Size = header_size, pending = u32(0), pending_bits = 0
  for group in 0..layout.groups(setting.grouping).size {
    (first, lane) = (group / lanes * per_group, group % lanes)
    for rotation in rotations[first..first + per_group] {
      (phase, tilt) = (rotation.phase[lane] >> dropped, rotation.tilt[lane] >> dropped)
      pending |= (phase | (tilt << phase_bits(precision))) << pending_bits
      pending_bits += rotation_bits(precision)
      report.store_le32(at, pending)
      at += pending_bits / 8
      pending >>= pending_bits / 8 * 8
      pending_bits %= 8
    }
  }

  report.truncate(size)
  report
}

// Whether a report's header names a setting, and it's as long as that setting needs.
pub spec fn is_well_formed(layout: Layout, report: [u8]) -> Bool {
  report.size > 0 and any setting: Setting {
    report[0] == setting.precision + 16 * Int(setting.grouping)
      and report.size == report_size(layout, setting)
  }
}

// Returns a report's setting, once it's known to be of the right size for it.
internal fn read_header(layout: Layout, report: [u8]) -> Setting fails BadReport {
  claim succeeds == is_well_formed(layout, report)
  claim if succeeds { report.size == report_size(layout, result) }

  header = report.first() else fail :empty
  setting = setting_of(header) else fail :unknown_setting(header)

  // Spare bytes are refused too, as they suggest that the sender has another layout.
  expected = report_size(layout, setting)
  if report.size != expected { fail :wrong_size(WrongSize { expected, found: report.size }) }
  setting
}

// Returns the rotations in the order that `pack` takes them, with each angle at the start of its
// step.
internal fn unpack(layout: Layout, setting: Setting, report: [u8]) -> List<Rotations> {
  require report.size == report_size(layout, setting)

  group_count = layout.groups(setting.grouping).size
  per_group = layout.shape.rotation_count()
  precision = setting.precision
  dropped = dropped_bits(precision)
  (phase_mask, tilt_mask) = ((u32(1) << phase_bits(precision)) - 1, (u32(1) << precision) - 1)

  // With spare bytes at the end, every rotation can be read by one load.
  padded = concat([report, [0, 0, 0]])
  var rotations = List.filled(group_count.ceil_div(lanes) * per_group, Rotations {})
  var bit: Size = 8 * header_size
  for group in 0..group_count {
    (first, lane) = (group / lanes * per_group, group % lanes)
    for edit rotation in rotations[first..first + per_group] {
      codes = padded.load_le32(bit / 8) >> (bit % 8)
      rotation.phase[lane] = (codes & phase_mask) << dropped
      rotation.tilt[lane] = ((codes >> phase_bits(precision)) & tilt_mask) << dropped
      bit += rotation_bits(precision)
    }
  }

  rotations
}
