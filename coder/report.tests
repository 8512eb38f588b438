import random
import ../tests/samples { band }
import ./decoder { decode }
import ./layout { Shape }

fn pack_even(layout: Layout, setting: Setting, rotations: [Rotations]) -> List<u8> {
  pack(:even(setting.grouping), even_format(layout, setting), [], rotations)
}

test "rotations are packed into the bytes that were worked by hand" {
  var rotations = Rotations {}
  (rotations.phase[0], rotations.tilt[0]) = (0b1001 << 28, 0b10 << 28)
  (rotations.phase[1], rotations.tilt[1]) = (u32.max_value(), 0b01 << 28)
  report = pack_even(band(2, 1, 8), Setting { precision: 2, grouping: :by_4 }, [rotations])
  expect report == [0x22, 0b11_10_1001, 0b0000_01_11]
}

test "a report's size is its header and its groups' angles, in whole bytes" {
  layout = band(4, 2, 242)

  // 61 * 5 * 10 bits
  expect report_size(layout, Setting { precision: 4, grouping: :by_4 }) == 1 + 382

  // 4 * 5 * 4 bits
  expect report_size(layout, Setting { precision: 1, grouping: :by_64 }) == 1 + 10
}

test "unpacking undoes packing" (seed: u32, shape: Shape, setting: Setting, count: u8) {
  layout = band(shape.antennas, shape.streams, Int(count) + 1)
  group_count = layout.groups(setting.grouping).size
  var rng = random.new(seed)
  var rotations = List.filled(group_count.ceil_div(lanes) * shape.rotation_count(), Rotations {})
  for group in 0..group_count {
    for i in 0..shape.rotation_count() {
      edit rotation = rotations[group / lanes * shape.rotation_count() + i]
      step = 1 << (30 - setting.precision)
      rotation.phase[group % lanes] = u32(rng.below(1 << 32).round_down(step))
      rotation.tilt[group % lanes] = u32(rng.below(1 << 30).round_down(step))
    }
  }

  report = pack_even(layout, setting, rotations)
  expect read_header(report)
    == Header { precision: setting.precision, kind: :even(setting.grouping) }
  expect report.size == report_size(layout, setting)
  expect unpack(even_format(layout, setting), report) == rotations
}

test "a header of either kind is read as it was written" (header: Header) {
  expect read_header([header.byte()]) == header
}

test "a malformed report is refused" {
  layout = band(2, 1, 8)
  expect decode(layout, []) fails :empty
  expect decode(layout, [0x20, 0, 0]) fails :unknown_setting(0x20)
  expect decode(layout, [0x29, 0, 0]) fails :unknown_setting(0x29)
  expect decode(layout, [0x82, 0, 0]) fails :unknown_setting(0x82)
  expect decode(layout, [0x22, 0]) fails :wrong_size(WrongSize { expected: 3, found: 2 })
  expect decode(layout, [0x22, 0, 0, 0]) fails :wrong_size(WrongSize { expected: 3, found: 4 })
}
