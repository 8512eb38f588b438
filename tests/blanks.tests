import random
import steering {
  BadMatrices, Complex, Direction, Frequency, Layout, NoRoom, Precision, Setting, Shape, decode,
  encode, encode_adaptive, encode_groups, encode_with, one,
}
import ./checks { expect_true_loss }
import ./plain { Matrix }
import ./samples {
  any_cuts, any_layout, any_matrices, band, coded_alone, mixed_matrices, to_fixed, to_plain,
  with_any_blanks, with_fillable_blanks,
}

// Columns for 2 antennas.
type Column = [Complex; 2]

const first: Column = [Complex { re: one }, Complex {}]
const second: Column = [Complex {}, Complex { re: one }]
const slanted: Column = [Complex { re: 9830 }, Complex { re: 13_107 }]
const faint: Column = [Complex { re: 1 }, Complex {}]
const blank: Column = [Complex {}, Complex {}]

const coarse = Setting { precision: 1, grouping: :by_1 }

fn entries(columns: [Column]) -> List<Complex> { columns.flat_map(column => copy column[..]) }
fn one_stream(frequencies: [Frequency]) -> Layout { Layout.new(2, 1, frequencies) }

// Each of the four calls has to give this reason.
fn expect_refusal(layout: Layout, columns: [Column], reason: BadMatrices) {
  (matrices, sizes) = (entries(columns), plain.even_sizes(layout.frequencies, 64))
  expect encode(layout, matrices, 1000) fails BadMatrices(found) and found == reason
  expect encode_with(layout, matrices, coarse) fails BadMatrices(found) and found == reason
  expect encode_adaptive(layout, matrices, 1000) fails BadMatrices(found) and found == reason
  expect encode_groups(layout, matrices, 1, sizes) fails BadMatrices(found) and found == reason
}

fn bad_length(stream: Size, frequency: Frequency) -> BadMatrices {
  :not_unit_length(Direction { frequency, stream })
}

test "each blank is filled from the nearer side" {
  feedback = encode_with(one_stream([0, 1, 2, 3]), entries([first, blank, blank, second]), coarse)
  expect feedback.report == [0x01, 0x00, 0x88] and feedback.loss.decibels().to_fixed(3) == "0.688"
}

test "nearness goes by the frequencies' numbers, and a tie to the lower" {
  matrices = entries([first, blank, second])
  expect encode_with(one_stream([0, 1, 2]), matrices, coarse).report == [0x01, 0x00, 0x08]
  expect encode_with(one_stream([0, 5, 6]), matrices, coarse).report == [0x01, 0x80, 0x08]
}

test "blanks are left out of the loss, where copies would count" {
  (layout, setting) = (one_stream([0, 1, 2, 3]), Setting { precision: 2, grouping: :by_1 })
  blanked = encode_with(layout, entries([first, slanted, blank, blank]), setting)
  copied = encode_with(layout, entries([first, slanted, slanted, slanted]), setting)
  expect blanked.report == [0x02, 0x00, 0x08, 0x82] and copied.report == blanked.report
  expect blanked.loss.decibels().to_fixed(3) == "0.109"
  expect copied.loss.decibels().to_fixed(3) == "0.079"
}

test "blanks at the band's ends are filled in given groups, and get matrices too" {
  layout = one_stream([0, 1, 2, 3])
  feedback = encode_groups(layout, entries([blank, second, first, blank]), 1, [2, 2])
  expect feedback.report == [0x71, 0x41, 0x00] and feedback.loss.decibels().to_fixed(3) == "0.688"
  expect feedback.matrices.size == 4 * 2 and feedback.matrices == decode(layout, feedback.report)
}

test "both searches take a run of blanks" {
  layout = one_stream(List.filled_by(64, i => i16(i)))
  matrices = entries(List.filled_by(64, i => if 10 <= i <= 19 {
    blank
  } else if i == 63 {
    second
  } else {
    first
  }))

  even = encode(layout, matrices, 152)
  expect even.report == [0x68, 0, 0, 0] and even.loss.decibels().to_fixed(3) == "0.081"

  best = encode_adaptive(layout, matrices, 152)
  expect best.precision == 8 and best.group_sizes == [32, 16, 8, 4, 2, 1, 1]
  expect best.loss.decibels().to_fixed(5) == "0.00004"

  expect encode(layout, matrices, 15) fails NoRoom { bits_needed: 16, .. }
  expect encode_adaptive(layout, matrices, 15) fails NoRoom { bits_needed: 16, .. }
}

test "blanks don't outvote the measurements in their group" {
  layout = one_stream(List.filled_by(64, i => i16(i)))
  matrices =
    entries(List.filled_by(64, i => if i < 10 { first } else if i == 10 { second } else { blank }))
  (even, best) = (encode(layout, matrices, 16), encode_adaptive(layout, matrices, 16))
  expect even.report == [0x63, 0x00] and even.loss.decibels().to_fixed(3) == "0.452"
  expect best.report == even.report and best.loss == even.loss

  fine = encode_with(layout, matrices, Setting { precision: 8, grouping: :by_64 })
  expect fine.report == [0x68, 0, 0, 0] and fine.loss.decibels().to_fixed(3) == "0.414"
}

test "blanks don't carry a distant matrix to a measured frequency" {
  (layout, matrices) =
    (one_stream([-10, 0, 60, 61, 123]), entries([first, first, blank, blank, second]))
  feedback = encode_with(layout, matrices, Setting { precision: 8, grouping: :by_64 })
  expect feedback.report == [0x68, 0, 0, 0, 0xf0, 0x0f]
  expect feedback.loss.decibels().to_fixed(5) == "0.00004"
}

test "a group of only blanks gets the angles of the matrices that fill them" {
  layout = one_stream(List.filled_by(9, i => i16(i)))
  matrices = entries([first, blank, blank, blank, blank, blank, blank, blank, slanted])
  feedback = encode_with(layout, matrices, Setting { precision: 2, grouping: :by_4 })
  expect feedback.report == [0x22, 0x00, 0x08, 0x02]
    and feedback.loss.decibels().to_fixed(3) == "0.109"
}

test "a long run of blanks is refused for what it is" {
  layout = one_stream(List.filled_by(242, i => i16(i)))
  columns = List.filled_by(242, i => if i < 64 { blank } else { first })
  expect_refusal(layout, columns, :no_measured_neighbor(0))
  expect encode(layout, entries(columns), 1000) fails BadMatrices(problem)
    and "{problem}" == "frequency 0 is blank, and no measured frequency is less than 64 away"
}

test "a band with nothing measured is refused" {
  expect_refusal(one_stream([3, 4, 5]), [blank, blank, blank], :no_measured_neighbor(3))
}

test "a matrix that's nearly zero isn't a blank" {
  expect_refusal(one_stream([0, 1, 2]), [blank, first, faint], bad_length(stream: 0, frequency: 2))
}

test "a matrix with just one column of zeros isn't a blank" {
  layout = Layout.new(2, 2, [0, 1])
  expect_refusal(layout, [first, second, blank, second], bad_length(stream: 0, frequency: 1))
  expect_refusal(layout, [first, second, first, blank], bad_length(stream: 1, frequency: 1))
}

test "a bad matrix is named, and not the blank that it would have filled" {
  expect_refusal(one_stream([0, 1, 2]), [blank, faint, first], bad_length(stream: 0, frequency: 1))
}

test "a blank is filled from 63 away, but not from 64, which isn't a neighbor" {
  feedback = encode_with(one_stream([-63, 0, 63]), entries([blank, second, blank]), coarse)
  expect feedback.report == [0x01, 0x88, 0x08]
  expect_refusal(one_stream([-64, 0, 63]), [blank, second, blank], :no_measured_neighbor(-64))
  expect_refusal(one_stream([0, 63, 64]), [second, blank, blank], :no_measured_neighbor(64))
}

test "of a blank that can't be filled and a bad matrix, the lower is named" {
  layout = one_stream([0, 100, 200])
  expect_refusal(layout, [first, blank, faint], :no_measured_neighbor(100))
  expect_refusal(layout, [faint, blank, first], bad_length(stream: 0, frequency: 0))
}

test "the searches spend no bits on blanks" {
  // The blank is filled from frequency 64, and would be the odd one out in the group below.
  layout = one_stream([0, 60, 63, 64])
  blanked = entries([first, first, blank, second])
  expect encode(layout, blanked, 1000).setting.grouping == :by_64
  expect encode_adaptive(layout, blanked, 1000).group_sizes == [3, 1]

  copied = entries([first, first, second, second])
  expect encode(layout, copied, 1000).setting.grouping == :by_2
  expect encode_adaptive(layout, copied, 1000).group_sizes == [1, 1, 2]
}

// What the other end gets if each group is coded alone, with no blanks: from its measured members,
// or if it has none, from the matrices that fill them.
fn coded_without_blanks(
  layout: Layout,
  given: [Matrix],
  precision: Precision,
  sizes: [Int],
) -> List<Complex> {
  var all = List<Complex>(), start = 0
  for size in sizes {
    var members = given[start..][..size].filter(matrix => not plain.is_blank(matrix))
    if members.is_empty() {
      members = layout.frequencies[start..][..size].map(frequency => {
        given[plain.nearest_measured(layout.frequencies, given, frequency) else panic("too far")]
      })
    }

    coded = coded_alone(members, precision)
    for _ in 0..size { all.extend(coded.matrices[..layout.shape.entry_count()]) }
    start += size
  }

  all
}

test "a group's angles are those of its measured members, and so is the loss" (
  seed: u32,
  shape: Shape,
  setting: Setting,
  count: u8,
) {
  var rng = random.new(seed)
  layout = any_layout(edit rng, shape, 1 + Int(count) % 150)
  whole = to_fixed(mixed_matrices(edit rng, shape, layout.frequencies.size))
  matrices = with_fillable_blanks(edit rng, layout, whole)
  given = to_plain(layout, matrices)

  even = encode_with(layout, matrices, setting)
  even_sizes = plain.even_sizes(layout.frequencies, setting.grouping.width)
  expect even.matrices == coded_without_blanks(layout, given, setting.precision, even_sizes)
  expect_true_loss(layout, matrices, even.matrices, even.loss)

  sizes = any_cuts(edit rng, layout).sizes
  uneven = encode_groups(layout, matrices, setting.precision, sizes)
  expect uneven.matrices == coded_without_blanks(layout, given, setting.precision, sizes)
  expect_true_loss(layout, matrices, uneven.matrices, uneven.loss)

  best = encode_adaptive(layout, matrices, 8 * even.report.size)
  expect best.matrices == coded_without_blanks(layout, given, best.precision, best.group_sizes)
}

test "a measurement steers no other that's 64 or more away, and no blank that's over 126" (
  seed: u32,
) {
  var rng = random.new(seed)
  layout = any_layout(edit rng, Shape { antennas: 2, streams: 1 }, 100)
  matrices = with_fillable_blanks(edit rng, layout, any_matrices(edit rng, layout, 10.0))
  (given, others) = (to_plain(layout, matrices), any_matrices(edit rng, layout, 10.0))
  setting = Setting { precision: 8, grouping: if rng.chance(0.5) { :by_32 } else { :by_64 } }
  before = encode_with(layout, matrices, setting).matrices
  for source, matrix in given {
    if plain.is_blank(matrix) { continue }
    changed = matrices[..2 * source] + others[2 * source..][..2] + matrices[2 * source + 2..]
    after = encode_with(layout, changed, setting).matrices
    for i, frequency in layout.frequencies {
      if (frequency - layout.frequencies[source]).abs()
          > if plain.is_blank(given[i]) { 126 } else { 63 } {
        expect after[2 * i..][..2] == before[2 * i..][..2]
      }
    }
  }
}

test "a group of only blanks can be steered from 126 away" {
  // The blanks are a group, which is lined up with the upper one, and that's filled from 127.
  layout = one_stream([-63, 0, 1, 64, 127])
  matrices = entries([first, first, blank, blank, second])
  sent = encode_with(layout, matrices, Setting { precision: 8, grouping: :by_64 }).matrices
  expect sent[4..6] == sent[8..10]
}

test "in groups of one, the loss is exactly that of a layout without the blanks" (
  seed: u32,
  shape: Shape,
  count: u8,
) {
  var rng = random.new(seed)
  layout = any_layout(edit rng, shape, 1 + Int(count) % 80)
  matrices = with_fillable_blanks(edit rng, layout, any_matrices(edit rng, layout, 10.0))
  measured = to_plain(layout, matrices).filter(matrix => not plain.is_blank(matrix))
  without =
    encode_with(band(shape.antennas, shape.streams, measured.size), to_fixed(measured), coarse)
  expect encode_with(layout, matrices, coarse).loss == without.loss
}

test "just the blanks with no measured neighbor are refused, and the lowest is named" (
  seed: u32,
  shape: Shape,
  count: u8,
) {
  var rng = random.new(seed)
  layout = any_layout(edit rng, shape, 1 + Int(count) % 150)
  matrices = with_any_blanks(edit rng, layout, any_matrices(edit rng, layout, 0.02))
  given = to_plain(layout, matrices)
  stranded = layout.frequencies.first_where(
    frequency => plain.nearest_measured(layout.frequencies, given, frequency) is none
  )
  if stranded is some(frequency) {
    expect encode_with(layout, matrices, coarse) fails :no_measured_neighbor(found)
      and found == frequency
  } else {
    expect encode_with(layout, matrices, coarse).matrices.size == matrices.size
  }
}
