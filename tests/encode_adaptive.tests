import random
import steering {
  AdaptiveFeedback, Complex, Frequency, Layout, NoRoom, Shape, decode, encode, encode_adaptive,
  encode_groups, one,
}
import ./checks { every_even_feedback, expect_plain_choices, expect_true_loss }
import ./plain
import ./samples {
  any_layout, any_matrices, band, every_sizes, mixed_matrices, to_fixed, to_plain,
  with_fillable_blanks,
}

// For 2 antennas and 1 stream. The column is (0, 1) at the `odd` positions, and (1, 0) elsewhere.
fn odd_ones_out(count: Size, odd: [Int]) -> List<Complex> {
  List.filled_by(2 * count, i => Complex { re: if i % 2 == Int(odd.has(i / 2)) { one } else { 0 } })
}

fn with_odd_end(bit_limit: Int) -> AdaptiveFeedback {
  encode_adaptive(
    Layout.new(2, 1, List.filled_by(64, i => i16(i))),
    odd_ones_out(64, [63]),
    bit_limit,
  )
}

test "one odd frequency gets a group of its own, and spare bits aren't spent" {
  feedback = with_odd_end(each(152, 2000, Int.max_value()))
  expect feedback.kind == :uneven and feedback.precision == 8
  expect feedback.group_sizes == [32, 16, 8, 4, 2, 1, 1]
  expect feedback.report == concat([[0x78, 0x55, 0x05], List.filled(14, u8(0)), [0xf8, 0x07]])
  expect feedback.loss.decibels().to_fixed(5) == "0.00004"
}

test "an even report needs far more bits to serve one odd frequency" {
  (layout, matrices) = (Layout.new(2, 1, List.filled_by(64, i => i16(i))), odd_ones_out(64, [63]))
  (short, long) = (encode(layout, matrices, 152), encode(layout, matrices, 2000))
  expect short.report == [0x68, 0, 0, 0] and short.loss.decibels().to_fixed(3) == "0.068"
  expect 8 * long.report.size == 1160 and long.loss == with_odd_end(2000).loss
}

test "under a tighter limit, one odd frequency keeps its group, at a lower precision" {
  (fine, coarse) = (with_odd_end(151), with_odd_end(80))
  expect fine.group_sizes == [32, 16, 8, 4, 2, 1, 1] and coarse.group_sizes == fine.group_sizes
  expect fine.precision == 7 and 8 * fine.report.size == 136
  expect coarse.precision == 3 and 8 * coarse.report.size == 80
  expect coarse.loss.decibels().to_fixed(3) == "0.042"
}

test "an even report wins a tie" {
  feedback = with_odd_end(79)
  expect feedback.kind == :even(:by_64) and feedback.precision == 8
  expect feedback.report == [0x68, 0, 0, 0] and feedback.group_sizes == [64]

  rival = encode_groups(band(2, 1, 64), odd_ones_out(64, [63]), 8, [64])
  expect rival.report.size == 4 and rival.loss == feedback.loss
}

test "encode_adaptive refuses a small limit or bad matrices as encode does" {
  bit_limit = each(Int.min_value(), -1, 0, 15)
  expect with_odd_end(bit_limit) fails NoRoom { bits_needed: 16, .. }
  expect with_odd_end(16).report.size == 2
  expect encode_adaptive(band(2, 1, 1), [], bit_limit) fails :wrong_entry_count(_)
  blank = [Complex {}, Complex {}]
  expect encode_adaptive(band(2, 1, 1), blank, bit_limit) fails :no_measured_neighbor(0)
}

test "the groups close in on where two streams change places" {
  frequencies = List.filled_by(245, i => i16(i - 122)).filter(frequency => frequency.abs() > 1)
  layout = Layout.new(4, 2, frequencies)
  matrices = List.filled_by(242 * 8, i => {
    (frequency, stream, antenna) = (frequencies[i / 8], i / 4 % 2, i % 4)
    Complex { re: if antenna == (stream + Int(frequency >= 21)) % 2 { one } else { 0 } }
  })

  feedback = encode_adaptive(layout, matrices, 1000)
  expect feedback.precision == 8 and 8 * feedback.report.size == 928
  expect feedback.group_sizes == [64, 61, 8, 4, 2, 1, 1, 16, 32, 53]
  expect feedback.loss.decibels().to_fixed(4) == "0.0001"
  expect encode(layout, matrices, 1000).loss.decibels().to_fixed(3) == "0.026"
}

// Every report that there is, in the order in which they win ties of loss and length.
fn every_feedback(layout: Layout, matrices: [Complex]) -> List<AdaptiveFeedback> {
  var uneven = List<AdaptiveFeedback>()
  for sizes in every_sizes(layout) {
    for precision in 1..=8 {
      uneven.push(encode_groups(layout, matrices, precision, sizes))
    }
  }

  uneven.sort_by(feedback => {
    (feedback.group_sizes.size, feedback.precision, low_cuts_first(layout, feedback.group_sizes))
  })

  every_even_feedback(layout, matrices) + uneven
}

// Minus the number of groups within each group of width 64, and then within its halves.
fn low_cuts_first(layout: Layout, sizes: [Int]) -> List<Int> {
  var key = List<Int>(), next = 0
  for size in plain.even_sizes(layout.frequencies, 64) {
    key.append(counts_within(size, sizes, edit next))
  }

  key
}

fn counts_within(size: Int, sizes: [Int], edit next: Int) -> List<Int> {
  var key: List<Int> = [next]
  if sizes[next] == size {
    next += 1
  } else {
    key.append(counts_within(size - size / 2, sizes, edit next))
    key.append(counts_within(size / 2, sizes, edit next))
  }

  key[0] -= next
  key
}

type Channel = still | slow | wild | mixed | axes

fn any_channel(edit rng: random.Rng, layout: Layout, channel: Channel) -> List<Complex> {
  (antennas, streams) = (layout.shape.antennas, layout.shape.streams)
  match channel {
    :still => any_matrices(edit rng, layout, 0.0)
    :slow => any_matrices(edit rng, layout, 0.05)
    :wild => any_matrices(edit rng, layout, 10.0)
    :mixed => to_fixed(mixed_matrices(edit rng, layout.shape, layout.frequencies.size))
    // These are exact, so many reports tie.
    :axes => {
      shifts = layout.frequencies.map(_ => rng.below(2))
      List.filled_by(layout.entry_count(), i => {
        (position, stream) = (i / antennas / streams, i / antennas % streams)
        Complex { re: if i % antennas == (stream + shifts[position]) % antennas { one } else { 0 } }
      })
    }
  }
}

test "encode_adaptive chooses as a plain search of every report does" (
  seed: u32,
  shape: Shape,
  channel: Channel,
) {
  var rng = random.new(seed)
  layout = any_short_layout(edit rng, shape)
  matrices = any_channel(edit rng, layout, channel)
  expect_best_of_all(edit rng, layout, matrices)
}

test "encode_adaptive chooses as a plain search does in a band with blanks" (
  seed: u32,
  shape: Shape,
  channel: Channel,
) {
  var rng = random.new(seed)
  layout = any_short_layout(edit rng, shape)
  matrices = any_channel(edit rng, layout, channel)
  blanked = with_fillable_blanks(edit rng, layout, matrices)
  expect_best_of_all(edit rng, layout, blanked)
}

// It has few enough maps to try them all.
fn any_short_layout(edit rng: random.Rng, shape: Shape) -> Layout {
  var frequencies: List<Frequency> = [-50]
  for i in 0..rng.below(8) {
    frequencies.push(frequencies[i] + i16([1, 1, 1, 3, 40][rng.below(5)]))
  }

  Layout.new(shape.antennas, shape.streams, frequencies)
}

fn expect_best_of_all(edit rng: random.Rng, layout: Layout, matrices: [Complex]) {
  expect_plain_choices(edit rng, every_feedback(layout, matrices), bit_limit => {
    encode_adaptive(layout, matrices, bit_limit)
  })
}

test "on a wide band, a larger limit never costs signal, and the other end gets what's told" {
  var rng = random.new(12), before = Int.max_value()
  layout = any_layout(edit rng, Shape { antennas: 3, streams: 2 }, 300)
  matrices = any_channel(edit rng, layout, each(Channel.all))
  for bit_limit in 400..18_000 by 797 {
    feedback = encode_adaptive(layout, matrices, bit_limit)
    expect 8 * feedback.report.size <= bit_limit
    expect feedback.loss.lost <= min(before, encode(layout, matrices, bit_limit).loss.lost)
    before = feedback.loss.lost

    var at = 0
    expect plain.read_sizes(layout.frequencies, feedback.report, edit at) == feedback.group_sizes
    expect decode(layout, feedback.report) == feedback.matrices
    expect_true_loss(layout, matrices, feedback.matrices, feedback.loss)
  }
}
