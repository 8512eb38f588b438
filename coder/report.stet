// The packed form of a report.
//
//   4 bits    the precision, from 1 to 8
//   4 bits    the base-2 logarithm of the groups' width, from 0 to 6, or 7 in an uneven report
//   a map     only in an uneven report. maps.stet says what its bits mean
//   the rest  for each group, each of its rotations: a phase in precision + 2 bits, and then a tilt
//             in precision bits. The code c stands for (c + 1/2) * pi / 2^(precision + 1) radians
//
// Fields are packed from the lowest bit of each byte, and the last byte is padded with zeros.
// There's no checksum, since the radio's frame has one.

import cursor/low_bits { bit_at, number_at }
import ./fixed_point { lanes }
import ./layout { Frequency, Group, Layout, Shape, max_frequencies }
import ./maps { Cutting, groups_of, is_map }
import ./matrices { group_rotations, rotations_size }
import ./model { Rotation }
import ./rotations { Rotations, code_of, dropped_bits, have_small_tilts, named_turn }
import ./setting { Grouping, Kind, Precision, Setting, phase_bits, rotation_bits }

part proofs/report

pub type BadReport =
  | empty
  | unknown_setting(u8)
  | wrong_size(WrongSize)
  | map_runs_out
  | cuts_single(Frequency)

// Both are in bytes.
pub data WrongSize { expected: Size, found: Size }

BadReport is Shown {
  fn text(self) -> Text {
    match self {
      :empty => "the report is empty"
      :unknown_setting(header) => "the header 0x{header.hex(2)} names no setting"
      :wrong_size(size) =>
        "the report has {size.found} bytes, where this layout needs {size.expected}"
      :map_runs_out => "the report ends before its map does"
      :cuts_single(frequency) => "the map cuts a group that has only frequency {frequency}"
    }
  }
}

const header_bits = 8

// What an uneven report has in the width's field.
const uneven_code = 7

internal data Header { precision: Precision, kind: Kind }

fn Header.byte(self) -> u8 {
  width_code = match @kind {
    :even(grouping) => Int(grouping)
    :uneven => uneven_code
  }

  u8(@precision + 16 * width_code)
}

fn Header.from_byte(byte: u8) -> Header? {
  precision = try Precision.of(byte % 16)
  if byte / 16 == uneven_code { return Header { precision, kind: :uneven } }
  Header { precision, kind: :even(try Grouping.all.get(byte / 16)) }
}

// All that decides where each angle is in a report.
internal data Format { shape: Shape, precision: Precision, group_count: Size, map_bits: Size = 0 }
  where group_count <= max_frequencies and map_bits <= 2 * max_frequencies

internal fn even_format(layout: Layout, setting: Setting) -> Format {
  group_count = layout.groups(setting.grouping).size
  Format { shape: layout.shape, precision: setting.precision, group_count }
}

// The bytes in a report, with its header and padding.
internal fn Format.size(self) -> Size {
  angle_bits = @group_count * @shape.rotation_count() * rotation_bits(@precision)
  (header_bits + @map_bits + angle_bits).ceil_div(8)
}

pub fn report_size(layout: Layout, setting: Setting) -> Size { even_format(layout, setting).size() }

// The bits in an uneven report, before padding. Each cut adds a group, and two bits to the map.
internal fn uneven_bits(layout: Layout, precision: Precision, cuts: Size) -> Int {
  require cuts <= max_frequencies

  roots = layout.groups(:by_64).size
  header_bits + roots + 2 * cuts + (roots + cuts) * group_bits(layout.shape, precision)
}

// The most cuts that an uneven report has room for, or none if it doesn't fit even with none.
internal fn most_cuts(layout: Layout, precision: Precision, bit_limit: Int) -> Int? {
  uncut = uneven_bits(layout, precision, 0)
  if uncut.round_up(8) > bit_limit { return none }
  (bit_limit.round_down(8) - uncut) / (2 + group_bits(layout.shape, precision))
}

fn group_bits(shape: Shape, precision: Precision) -> Size {
  shape.rotation_count() * rotation_bits(precision)
}

// An even report's map is empty. `rotations` has those of the first 16 groups, one group in each
// lane, then those of the next 16, and so on.
internal fn pack(kind: Kind, format: Format, map: [Bool], rotations: [Rotations]) -> List<u8> {
  require map.size == format.map_bits
  require rotations.size == rotations_size(format.shape, format.group_count)
  proved require have_small_tilts(rotations)

  claim result.size == format.size() and result[0] == format.precision + 16 * width_field(kind)
  claim bits_after_header(result, map.size) == map
  claim are_packed(result, rotations, format, format.group_count, 0)

  header = Header { precision: format.precision, kind }.byte()
  size = format.size()
  per_group = format.shape.rotation_count()
  precision = format.precision
  dropped = dropped_bits(precision)

  // With spare bytes at the end, every rotation can be written by one store, with no branch.
  var report = List.filled(size + 4, u8(0))
  report[0] = header
  write_map(edit report, map)
  var bit: Size = header_bits + map.size, pending = u32(report[bit / 8])
  for group in 0..format.group_count {
    invariant bit == first_bit(format, group, 0) and is_pending(report, bit, pending)
    invariant report[0] == header
      and has_map(report, map)
      and are_packed(report, rotations, format, group, 0)

    (first, lane) = (group / lanes * per_group, group % lanes)
    for n, rotation in rotations[first..first + per_group] {
      invariant bit == first_bit(format, group, n) and is_pending(report, bit, pending)
      invariant report[0] == header
        and has_map(report, map)
        and are_packed(report, rotations, format, group, n)

      proof rotation_is_inside(format, group, n)
      spec before = report
      (phase, tilt) = (rotation.phase[lane] >> dropped, rotation.tilt[lane] >> dropped)
      write_codes(edit report, bit, edit pending, phase, tilt, precision)
      proof earlier_bits_stay_packed(before, report, rotations, format, group, n)
      bit += rotation_bits(precision)
    }
  }

  spec whole = report
  report.truncate(size)
  proof earlier_bits_stay_packed(whole, report, rotations, format, format.group_count, 0)
  report
}

// The bytes after the header have to be zeros.
fn write_map(edit report: [u8], map: [Bool]) {
  require (header_bits + map.size) / 8 < report.size
  proved require is_zero_from(report, header_bits)

  claim report[0] == (old report)[0] and has_map(report, map)
  claim is_zero_from(report, header_bits + map.size)

  for i, is_cut in map {
    bit = header_bits + i
    spec before = report
    report[bit / 8] |= u8(is_cut) << (bit % 8)
    proof one_more_bit_is_set(before, report, bit, is_cut)
  }
}

// `pending` has the bits before `bit` that are in the same byte.
inline fn write_codes(
  edit bytes: [u8],
  bit: Size,
  edit pending: u32,
  phase: u32,
  tilt: u32,
  precision: Precision,
) {
  require bit / 8 + 4 <= bytes.size
  proved require phase < 4 << precision
    and tilt < 1 << precision
    and is_pending(bytes, bit, pending)

  claim number_at(bytes, bit, precision + 2) == phase
    and number_at(bytes, bit + precision + 2, precision) == tilt
  claim have_same_bits(old bytes, bytes, bit) and bytes[..bit / 8] == (old bytes)[..bit / 8]
  claim is_pending(bytes, bit + rotation_bits(precision), pending)

  word = joined(pending, bit % 8, phase, tilt, precision)
  bytes.store_le32(bit / 8, word)
  prove bytes.load_le32(bit / 8) == word
  proof fields_are_numbers(bytes, bit / 8, bit % 8, precision + 2)
  proof fields_are_numbers(bytes, bit / 8, bit % 8 + precision + 2, precision)
  proof store_keeps_earlier_bits(old bytes, bytes, bit)
  pending = word >> ((bit % 8 + rotation_bits(precision)) / 8 * 8)
}

inline fn joined(pending: u32, used: Size, phase: u32, tilt: u32, precision: Precision) -> u32 {
  require used < 8
  proved require pending < 1 << used and phase < 4 << precision and tilt < 1 << precision

  claim field(result, 0, used) == pending and result >> (used + 2 * precision + 2) == 0 by bits
  claim field(result, used, precision + 2) == phase
    and field(result, used + precision + 2, precision) == tilt by bits

  pending | ((phase | (tilt << phase_bits(precision))) << used)
}

internal spec fn width_field(kind: Kind) -> Int {
  if kind is :even(grouping) { Int(grouping) } else { 7 }
}

// Whether a report names a setting, or a precision and a map, and is as long as those need.
pub spec fn is_well_formed(layout: Layout, report: [u8]) -> Bool {
  (any setting: Setting { is_report_for(layout, setting, report) })
    or any format: Format { is_uneven_report(layout, format, report) }
}

internal spec fn is_uneven_report(layout: Layout, format: Format, report: [u8]) -> Bool {
  report.size == format.size()
    and report[0] == format.precision + 16 * 7
    and is_map(layout, bits_after_header(report, format.map_bits))
    and format.group_count == groups_of(layout, bits_after_header(report, format.map_bits)).size
    and format.shape == layout.shape
}

internal spec fn bits_after_header(report: [u8], count: Int) -> [Bool] {
  range_list(0, count).map(i => bit_at(report, 8 + i) == 1)
}

pub spec fn is_report_for(layout: Layout, setting: Setting, report: [u8]) -> Bool {
  report.size > 0
    and report[0] == setting.precision + 16 * Int(setting.grouping)
    and report.size == report_size(layout, setting)
}

// The rotations that a report's bits name for one group.
internal spec fn reported_rotations(report: [u8], format: Format, group: Int) -> [Rotation] {
  precision = format.precision
  range_list(0, format.shape.rotation_count()).map(n => {
    bit = first_bit(format, group, n)
    Rotation {
      phase: named_turn(number_at(report, bit, precision + 2), precision),
      tilt: named_turn(number_at(report, bit + precision + 2, precision), precision),
    }
  })
}

// Where a group's `n`th rotation begins.
spec fn first_bit(format: Format, group: Int, n: Int) -> Int {
  8 + format.map_bits + (group * format.shape.rotation_count() + n) * (2 * format.precision + 2)
}

internal fn read_header(report: [u8]) -> Header fails BadReport {
  claim if succeeds {
    report.size > 0 and report[0] == result.precision + 16 * width_field(result.kind)
  }

  claim every other: Header {
    if report.size > 0 and report[0] == other.precision + 16 * width_field(other.kind) {
      succeeds and result == other
    }
  }

  byte = report.first() else fail :empty
  Header.from_byte(byte) else fail :unknown_setting(byte)
}

// Returns an uneven report's groups and format, once it's known to be of the right size for them.
internal fn read_map(layout: Layout, precision: Precision, report: [u8]) -> (List<Group>, Format)
    fails BadReport {
  proved require report.size > 0 and report[0] == precision + 16 * 7

  claim if succeeds {
    is_uneven_report(layout, result.1, report)
      and result.0 == groups_of(layout, bits_after_header(report, result.1.map_bits))
  }

  // A report can only be read in one way.
  claim every other: Format {
    if is_uneven_report(layout, other, report) { succeeds and result.1 == other }
  }

  var cutting = Cutting.new(layout)
  while cutting.next() is some(group) {
    invariant is_read_from(cutting, layout, report)
    decreases 2 * layout.frequencies.size - cutting.map.size

    proof maps.maps_are_short(layout, cutting.map)
    proof reading_leads_on(cutting, layout, report)
    bit = header_bits + cutting.map.size
    byte = report.get(bit / 8) else fail :map_runs_out
    is_cut = (byte >> (bit % 8)) % 2 == 1
    if is_cut and group.size() == 1 { fail :cuts_single(layout.frequencies[group.start]) }
    cutting.add(is_cut)
  }

  proof maps.maps_are_short(layout, cutting.map)
  proof reading_leads_on(cutting, layout, report)
  format = Format {
    shape: layout.shape,
    precision,
    group_count: cutting.kept.size,
    map_bits: cutting.map.size,
  }

  check_size(format, report)
  (cutting.kept, format)
}

// Spare bytes are refused too, as they suggest that the sender has another layout.
internal fn check_size(format: Format, report: [u8]) fails BadReport {
  expected = format.size()
  if report.size != expected { fail :wrong_size(WrongSize { expected, found: report.size }) }
}

// Returns the rotations in the order that `pack` takes them, with each angle at the start of its
// step.
internal fn unpack(format: Format, report: [u8]) -> List<Rotations> {
  require report.size == format.size()

  claim result.size == rotations_size(format.shape, format.group_count)
  claim are_packed(report, result, format, format.group_count, 0)

  per_group = format.shape.rotation_count()
  precision = format.precision

  // With spare bytes at the end, every rotation can be read by one load.
  padded = concat([report, [0, 0, 0]])
  var rotations = List.filled(rotations_size(format.shape, format.group_count), Rotations {})
  var bit: Size = header_bits + format.map_bits
  for group in 0..format.group_count {
    invariant bit == first_bit(format, group, 0)

    (first, lane) = (group / lanes * per_group, group % lanes)
    for n in 0..per_group {
      invariant bit == first_bit(format, group, n)

      // The rotations so far are those that the report's bits name.
      invariant are_packed(report, rotations, format, group, n)

      proof rotation_is_inside(format, group, n)
      (phase, tilt) = read_codes(padded, bit, precision)
      proof padding_is_ignored(report, padded, bit, precision)
      spec before = rotations
      edit rotation = rotations[first + n]
      rotation.phase[lane] = angle_of(phase, precision)
      rotation.tilt[lane] = angle_of(tilt, precision)
      proof one_more_is_unpacked(report, before, rotations, format, group, n)
      bit += rotation_bits(precision)
    }
  }

  rotations
}

// Returns the codes of the phase and the tilt that begin at `bit`.
inline fn read_codes(bytes: [u8], bit: Size, precision: Precision) -> (u32, u32) {
  require bit / 8 + 4 <= bytes.size

  claim result.0 == number_at(bytes, bit, precision + 2) and result.0 < 4 << precision
  claim result.1 == number_at(bytes, bit + precision + 2, precision) and result.1 < 1 << precision

  word = bytes.load_le32(bit / 8)
  proof fields_are_numbers(bytes, bit / 8, bit % 8, precision + 2)
  proof fields_are_numbers(bytes, bit / 8, bit % 8 + precision + 2, precision)
  (
    field(word, bit % 8, phase_bits(precision)),
    field(word, bit % 8 + phase_bits(precision), precision),
  )
}

inline fn field(word: u32, start: Size, width: Size) -> u32 {
  require start < 32, width < 32

  (word >> start) & ((u32(1) << width) - 1)
}

inline fn angle_of(code: u32, precision: Precision) -> u32 {
  proved require code < 4 << precision

  claim code_of(result, precision) == code

  code << dropped_bits(precision)
}
