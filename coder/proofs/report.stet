// Why each rotation's codes are at their place in the report.

part of report

// Whether the report has the codes of the first `count` groups, and the first `more` rotations of
// the next.
internal spec fn are_packed(
  report: [u8],
  rotations: [Rotations],
  format: Format,
  count: Int,
  more: Int,
) -> Bool {
  every group in 0..count + 1 {
    every n in 0..if group < count { format.shape.rotation_count() } else { more } {
      rotations.get(group / lanes * format.shape.rotation_count() + n) is some(rotation)
        and has_codes(
          report,
          first_bit(format, group, n),
          rotation.phase[group % lanes],
          rotation.tilt[group % lanes],
          format.precision,
        )
    }
  }
}

spec fn has_codes(report: [u8], bit: Int, phase: u32, tilt: u32, precision: Precision) -> Bool {
  number_at(report, bit, precision + 2) == code_of(phase, precision)
    and number_at(report, bit + precision + 2, precision) == code_of(tilt, precision)
}

spec fn is_pending(bytes: [u8], bit: Size, pending: u32) -> Bool {
  bit / 8 < bytes.size and bytes[bit / 8] == pending and pending < 1 << (bit % 8)
}

spec fn have_same_bits(a: [u8], b: [u8], count: Int) -> Bool {
  every i in 0..count { bit_at(a, i) == bit_at(b, i) }
}

internal proof fn packed_rotations_are_reported(
  report: [u8],
  rotations: [Rotations],
  format: Format,
  count: Int,
) {
  require are_packed(report, rotations, format, count, 0)
  require rotations.size == count.ceil_div(lanes) * format.shape.rotation_count()

  claim every group in 0..count {
    group_rotations(rotations, format.shape, format.precision, group)
      == reported_rotations(report, format, group)
  } by {
    mul_monotonic(group / lanes + 1, count.ceil_div(lanes), format.shape.rotation_count())
  }
}

proof fn rotation_is_inside(format: Format, group: Int, n: Int) {
  require 0 <= group < format.group_count, 0 <= n < format.shape.rotation_count()

  claim first_bit(format, group, n + 1) <= 8 * format.size()
  claim group / lanes * format.shape.rotation_count() + n
    < rotations_size(format.shape, format.group_count)
}

proof fn fields_are_numbers(bytes: [u8], at: Size, start: Size, width: Size) {
  require at + 4 <= bytes.size, start + width < 32

  claim field(bytes.load_le32(at), start, width) == number_at(bytes, 8 * at + start, width)

  word = bytes.load_le32(at)
  low_bits.field_is_number(u64(word), bytes, 8 * at, start, width)
}

proof fn padding_is_ignored(report: [u8], padded: [u8], bit: Size, precision: Precision) {
  require report.is_prefix_of(padded), bit + 2 * precision + 2 <= 8 * report.size

  claim number_at(report, bit, precision + 2) == number_at(padded, bit, precision + 2)
  claim number_at(report, bit + precision + 2, precision)
    == number_at(padded, bit + precision + 2, precision)
}

proof fn store_keeps_earlier_bits(before: [u8], after: [u8], bit: Size) {
  require bit / 8 + 4 <= after.size,
    before.size == after.size,
    before[..bit / 8] == after[..bit / 8]
  require field(after.load_le32(bit / 8), 0, bit % 8) == before[bit / 8]

  claim have_same_bits(before, after, bit)
}

proof fn earlier_bits_stay_packed(
  before: [u8],
  after: [u8],
  rotations: [Rotations],
  format: Format,
  count: Int,
  more: Int,
) {
  require are_packed(before, rotations, format, count, more), 0 <= more
  require have_same_bits(before, after, first_bit(format, count, more))

  claim are_packed(after, rotations, format, count, more)

  (per_group, precision) = (format.shape.rotation_count(), format.precision)
  prove every group in 0..count + 1 {
    every n in 0..if group < count { per_group } else { more } {
      number_at(before, first_bit(format, group, n), precision + 2)
          == number_at(after, first_bit(format, group, n), precision + 2)
        and number_at(before, first_bit(format, group, n) + precision + 2, precision)
          == number_at(after, first_bit(format, group, n) + precision + 2, precision)
    }
  } by {
    mul_monotonic(group * per_group + n + 1, count * per_group + more, 2 * precision + 2)
  }
}

proof fn one_more_is_unpacked(
  report: [u8],
  before: [Rotations],
  after: [Rotations],
  format: Format,
  count: Size,
  more: Size,
) {
  spec at = count / lanes * format.shape.rotation_count() + more

  require are_packed(report, before, format, count, more), more < format.shape.rotation_count()
  require before.size == after.size, at < after.size
  require every i in 0..after.size {
    every k in 0..lanes {
      (i == at and k == count % lanes)
        or (after[i].phase[k] == before[i].phase[k] and after[i].tilt[k] == before[i].tilt[k])
    }
  }

  require has_codes(
    report,
    first_bit(format, count, more),
    after[at].phase[count % lanes],
    after[at].tilt[count % lanes],
    format.precision,
  )

  claim are_packed(report, after, format, count, more + 1)
}

spec fn has_map(report: [u8], map: [Bool]) -> Bool {
  every i, is_cut in map { bit_at(report, 8 + i) == Int(is_cut) }
}

spec fn is_zero_from(bytes: [u8], bit: Size) -> Bool {
  bit / 8 < bytes.size
    and bytes[bit / 8] < 1 << (bit % 8)
    and every i in bit / 8 + 1..bytes.size { bytes[i] == 0 }
}

proof fn one_more_bit_is_set(before: [u8], after: [u8], bit: Size, is_set: Bool) {
  require is_zero_from(before, bit), (bit + 1) / 8 < before.size
  require after == before.with_item_at(bit / 8, before[bit / 8] | (u8(is_set) << (bit % 8)))

  claim have_same_bits(before, after, bit) and bit_at(after, bit) == Int(is_set)
  claim is_zero_from(after, bit + 1)
}

// Whether the cutting has followed the report's bits, and hasn't gone past the end of any map
// there.
spec fn is_read_from(cutting: Cutting, layout: Layout, report: [u8]) -> Bool {
  cutting.follows(layout)
    and cutting.map == bits_after_header(report, cutting.map.size)
    and every format: Format {
      if is_uneven_report(layout, format, report) { cutting.map.size <= format.map_bits }
    }
}

proof fn reading_leads_on(cutting: Cutting, layout: Layout, report: [u8]) {
  require is_read_from(cutting, layout, report)

  claim every format: Format {
    if is_uneven_report(layout, format, report) {
      if cutting.waiting.last() is some(next) {
        cutting.map.size < format.map_bits <= 8 * report.size - 8
          and (next.size() > 1 or bit_at(report, 8 + cutting.map.size) == 0)
      } else {
        cutting.map.size == format.map_bits and cutting.kept.size == format.group_count
      }
    }
  } by {
    map = bits_after_header(report, format.map_bits)
    maps.first_bits_lead_on(layout, map, cutting.map.size)
    prove map[..cutting.map.size] == cutting.map
  }
}
