// Measures the signal strength that sharing and rounding lose.
//
// Steering along w, where v was ideal, delivers the power |v.w|^2 of a possible |v|^2 |w|^2. We add
// up the difference. It's worked out exactly from the entries, so it's never negative, and a
// direction that's a little too long gains nothing by it.

import ./bands { Band, total_power }
import ./batches { Batch, batch_count, batch_groups, make_batch }
import ./columns {
  are_short_matrices, inner_products, is_short_column, most_power, numbers_in, silence,
  slice_is_column,
}
import ./fixed_point { Complexes, Lane, lanes }
import ./layout { Group, Layout, Shape }
import ./matrices { Complex, Entries, are_built, build_entries, column_at, column_of, has_matrix }
import ./members { are_gathered, member_column, member_position }
import ./model { decoded_column }
import ./rotations { rotations_in }
import ./setting { Grouping, Precision, Setting }
import ./vectors { Number, dot, power }

part proofs/loss

// Both powers are summed over every stream and measured frequency, and have 32 bits after the
// point.
pub data Loss { lost: Size, possible: Size } where possible > 0

// The share of the power that's lost, from 0 to 1. `possible` takes a decoded direction's length as
// exactly 1, so a total loss could otherwise come to a little more.
pub fn Loss.fraction(self) -> F64 { F64(min(@lost, @possible)) / F64(@possible) }

// How much weaker the signal is, as a positive number.
pub fn Loss.decibels(self) -> F64 { 10.0 * (1.0 / (1.0 - @fraction())).log10() }

// The power that's lost with this setting. It gives up and returns none as soon as that's more than
// `limit`. `batches` has those that were made so far for the setting's grouping, and gets any more
// that are needed, so none is made twice, or made for nothing.
internal fn lost_power(
  band: Band,
  setting: Setting,
  edit batches: List<Batch>,
  limit: Int? = none,
) -> Int? {
  proved require are_first_batches(batches, band, setting.grouping)

  spec whole = whole_loss(band, setting)
  claim are_first_batches(batches, band, setting.grouping)
  claim if result is some(lost) { lost == whole } else { limit is some(most) and whole > most }
  claim batches.size == max(old batches.size, batch_count(band.layout, setting.grouping))
    or (result is none
      and old batches.size <= batches.size <= batch_count(band.layout, setting.grouping))

  var lost = 0
  for index in 0..batch_count(band.layout, setting.grouping) {
    invariant batches.size == max(old batches.size, index)
    invariant are_first_batches(batches, band, setting.grouping)
    invariant lost == batches_loss(band, setting, index) and 0 <= lost <= index << 46

    if index == batches.size {
      groups = batch_groups(band.layout, setting.grouping, index)
      batches.push(make_batch(band, groups))
    }

    lost = try add_batch_loss(batches[index], setting.precision, lost, limit)
  }

  lost
}

fn add_batch_loss(batch: Batch, precision: Precision, so_far: Int, limit: Int?) -> Int? {
  proved require 0 <= so_far <= 1 << 60

  spec whole = so_far + batch_loss(batch, precision)
  claim if result is some(lost) {
    lost == whole and so_far <= lost <= so_far + (1 << 46)
  } else {
    limit is some(most) and whole > most
  }

  decoded = decoded_matrices(batch, precision)
  var lost = so_far
  for member in 0..batch.member_count {
    invariant lost == so_far + members_loss(batch, precision, member)
      and so_far <= lost <= so_far + (member << 40)

    lost += member_loss(batch, member, decoded, precision)
    if limit is some(most) and lost > most { return none }
  }

  lost
}

// More than a group of 64 frequencies can lose.
internal const most_group_loss = 1 << 42

// The power that each of a batch's groups loses.
internal simd fn group_losses(batch: Batch, precision: Precision) -> [Size; lanes] {
  claim every k in 0..lanes {
    result[k] == group_loss(batch, precision, k, batch.member_count)
      and result[k] <= most_group_loss
  }

  decoded = decoded_matrices(batch, precision)
  var lost: [Size; lanes] = [0; lanes]
  for member in 0..batch.member_count {
    invariant every k in 0..lanes {
      lost[k] == group_loss(batch, precision, k, member) and lost[k] <= member << 36
    }

    missed = member_misses(batch, member, decoded, precision)
    for k in 0..lanes { lost[k] += missed[k] >> 24 }
  }

  lost
}

simd fn decoded_matrices(batch: Batch, precision: Precision) -> List<Entries> {
  claim result.size == batch.shape.entry_count()
    and are_built(result, batch.shape, batch.rotations, precision)

  shape = batch.shape
  var working = List.filled(shape.entry_count(), Complexes {})
  var built = List.filled(shape.entry_count(), [u32(0); lanes])
  build_entries(shape, batch.rotations, precision, edit working, edit built)
  built
}

// The loss for one member of each of a batch's groups.
simd fn member_loss(batch: Batch, member: Size, decoded: [Entries], precision: Precision) -> Size {
  require decoded.size == batch.shape.entry_count(), member < batch.member_count
  proved require are_built(decoded, batch.shape, batch.rotations, precision)

  claim result == lanes_loss(batch, precision, member, lanes) and result <= 1 << 40

  lost = member_misses(batch, member, decoded, precision)
  var total = 0
  for k in 0..lanes {
    invariant total == lanes_loss(batch, precision, member, k) and 0 <= total <= k << 36

    total += lost[k] >> 24
  }

  total
}

// The same for each lane, with 56 bits after the point. Each of up to 8 streams adds less than 2.
inline fn member_misses(
  batch: Batch,
  member: Size,
  decoded: [Entries],
  precision: Precision,
) -> [Int; lanes] {
  require decoded.size == batch.shape.entry_count(), member < batch.member_count
  proved require are_built(decoded, batch.shape, batch.rotations, precision)

  claim every k in 0..lanes {
    result[k] == streams_miss(batch, precision, member, k, batch.shape.streams)
      and 0 <= result[k] <= 1 << 60
  }

  (antennas, streams) = (batch.shape.antennas, batch.shape.streams)
  var lost = [0; lanes]
  for stream in 0..streams {
    invariant every k in 0..lanes {
      lost[k] == streams_miss(batch, precision, member, k, stream) and 0 <= lost[k] <= stream << 57
    }

    proof columns_are_short(batch, precision, decoded, member, stream)
    v = batch.members[(member * streams + stream) * antennas..][..antennas]
    missed = missed_powers(v, decoded[stream * antennas..][..antennas])
    for k in 0..lanes { lost[k] = lost[k] +% missed[k] }
  }

  lost
}

inline fn missed_powers(v: [Entries], w: [Entries]) -> [Int; lanes] {
  require v.size == w.size
  proved require is_short_column(v) and is_short_column(w)

  claim every k in 0..lanes {
    result[k] == missed_power(numbers_in(v, k), numbers_in(w, k)) and 0 <= result[k] <= 1 << 57
  }

  (vw, vv, ww) = (inner_products(v, w), inner_products(v, v), inner_products(w, w))
  var missed = [0; lanes]
  for k in 0..lanes {
    proof missed_power_is_small(numbers_in(v, k), numbers_in(w, k))
    delivered = Int(vw.re[k]) * vw.re[k] +% Int(vw.im[k]) * vw.im[k]
    missed[k] = Int(vv.re[k]) * ww.re[k] -% delivered
  }

  missed
}

// The rest of this file is only for claims.

// The power that's missed by steering along `w` where `v` was ideal, with 56 bits after the point.
spec fn missed_power(v: [Number], w: [Number]) -> Int { power(v) * power(w) - dot(v, w).power() }

// The same, for the first `count` streams at one frequency.
spec fn missed_at(
  shape: Shape,
  ideal: [Complex],
  actual: [Complex],
  position: Int,
  count: Int,
) -> Int {
  range_list(0, count).sum(stream => {
    missed_power(
      column_at(ideal, shape, position, stream),
      column_at(actual, shape, position, stream),
    )
  })
}

// What's lost at one frequency, rounded down to 32 bits after the point.
internal spec fn frequency_loss(
  shape: Shape,
  ideal: [Complex],
  actual: [Complex],
  position: Int,
) -> Int {
  missed_at(shape, ideal, actual, position, shape.streams) >> 24
}

// What's lost at the first `count` frequencies by steering with `actual` in place of `ideal`.
pub spec fn true_loss(shape: Shape, ideal: [Complex], actual: [Complex], count: Int) -> Int {
  range_list(0, count).sum(position => frequency_loss(shape, ideal, actual, position))
}

// Whether `loss` is that of steering with `actual` in place of `ideal`.
pub spec fn is_true_loss(loss: Loss, layout: Layout, ideal: [Complex], actual: [Complex]) -> Bool {
  loss.lost == true_loss(layout.shape, ideal, actual, layout.frequencies.size)
    and loss.possible == 16 * total_power(ideal)
}

// What a setting loses, if every batch is made afresh and measured to its end.
pub spec fn whole_loss(band: Band, setting: Setting) -> Int {
  batches_loss(band, setting, batch_count(band.layout, setting.grouping))
}

spec fn batches_loss(band: Band, setting: Setting, count: Int) -> Int {
  range_list(0, count).sum(index => {
    if known_batch(band, setting.grouping, index) is some(batch) {
      batch_loss(batch, setting.precision)
    } else {
      0
    }
  })
}

spec fn batch_loss(batch: Batch, precision: Precision) -> Int {
  claim result >= 0

  members_loss(batch, precision, batch.member_count)
}

spec fn members_loss(batch: Batch, precision: Precision, count: Int) -> Int {
  range_list(0, count).sum(member => lanes_loss(batch, precision, member, lanes))
}

spec fn lanes_loss(batch: Batch, precision: Precision, member: Int, count: Int) -> Int {
  claim result >= 0

  range_list(0, count).sum(k => lane_loss(batch, precision, member, k))
}

spec fn lane_loss(batch: Batch, precision: Precision, member: Int, k: Int) -> Int {
  claim result >= 0

  if 0 <= k < lanes {
    streams_miss(batch, precision, member, k, batch.shape.streams) >> 24
  } else {
    0
  }
}

spec fn streams_miss(batch: Batch, precision: Precision, member: Int, k: Lane, count: Int) -> Int {
  claim result >= 0

  range_list(0, count).sum(stream => stream_miss(batch, precision, member, k, stream))
}

spec fn stream_miss(batch: Batch, precision: Precision, member: Int, k: Lane, stream: Int) -> Int {
  claim result >= 0

  v = member_column(batch.members, batch.shape, member, stream, k)
  w = decoded_column(batch.shape.antennas, stream, rotations_in(batch.rotations, precision, k))
  proof vectors.dot_is_at_most_powers(v, w)
  missed_power(v, w)
}

internal spec fn are_first_batches(batches: [Batch], band: Band, grouping: Grouping) -> Bool {
  every index, batch in batches { known_batch(band, grouping, index) == batch }
}

spec fn known_batch(band: Band, grouping: Grouping, index: Int) -> Batch? {
  if 0 <= index < batch_count(band.layout, grouping) {
    made_batch(band, grouping, index)
  } else {
    none
  }
}

// To a proof, this is none if the call doesn't return.
fn made_batch(band: Band, grouping: Grouping, index: Size) -> Batch? {
  require index < batch_count(band.layout, grouping)

  make_batch(band, batch_groups(band.layout, grouping, index))
}
