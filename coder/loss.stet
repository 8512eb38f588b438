// Measures the signal strength that sharing and rounding lose.
//
// Steering along w, where v was ideal, delivers the power |v.w|^2 of a possible |v|^2 |w|^2. We add
// up the difference. It's worked out exactly from the entries, so it's never negative, and a
// direction that's a little too long gains nothing by it.

import ./fixed_point { Complexes, lanes }
import ./layout { Layout, Shape }
import ./matrices { Complex, Entries, build_entries }
import ./setting { Grouping, Precision, Setting }
import ./sharing { Batch, batch_count, inner_products, make_batch }

// Both powers are summed over every stream and active frequency, and have 32 bits after the point.
pub data Loss { lost: Size, possible: Size } where possible > 0

// The share of the power that's lost, from 0 to 1. `possible` takes a decoded direction's length as
// exactly 1, so a total loss could otherwise come to a little more.
pub fn Loss.fraction(self) -> F64 { F64(min(@lost, @possible)) / F64(@possible) }

// How much weaker the signal is, as a positive number.
pub fn Loss.decibels(self) -> F64 { 10.0 * (1.0 / (1.0 - @fraction())).log10() }

// The power that's lost with this setting. It gives up and returns none as soon as that's more than
// `limit`. `batches` has those that were made so far for the setting's grouping, and gets any more
// that are needed, so none is made twice, or made for nothing.
internal fn lost_power(
  layout: Layout,
  matrices: [Complex],
  setting: Setting,
  edit batches: List<Batch>,
  limit: Size? = none,
) -> Size? {
  proved require are_first_batches(batches, layout, matrices, setting.grouping)

  spec whole = whole_loss(layout, matrices, setting)
  claim are_first_batches(batches, layout, matrices, setting.grouping)
  claim if result is some(lost) { lost == whole } else { limit is some(most) and whole > most }
  claim batches.size == max(old batches.size, batch_count(layout, setting.grouping))
    or (result is none
      and old batches.size <= batches.size <= batch_count(layout, setting.grouping))

  var lost: Size = 0
  for index in 0..batch_count(layout, setting.grouping) {
    invariant batches.size == max(old batches.size, index)
    invariant are_first_batches(batches, layout, matrices, setting.grouping)
    invariant lost == batches_loss(layout, matrices, setting, index)

    if index == batches.size {
      batches.push(make_batch(layout, matrices, setting.grouping, index))
    }

    lost = try add_batch_loss(layout.shape, batches[index], setting.precision, lost, limit)
  }

  lost
}

fn add_batch_loss(
  shape: Shape,
  batch: Batch,
  precision: Precision,
  so_far: Size,
  limit: Size?,
) -> Size? {
  spec whole = so_far + batch_loss(shape, batch, precision)
  claim if result is some(lost) { lost == whole } else { limit is some(most) and whole > most }

  decoded = decoded_matrices(shape, batch, precision)
  var lost = so_far
  for member in 0..batch.member_count {
    invariant lost == so_far + members_loss(shape, batch, precision, member)

    lost += member_loss(shape, batch, member, decoded)
    if limit is some(most) and lost > most { return none }
  }

  lost
}

simd fn decoded_matrices(shape: Shape, batch: Batch, precision: Precision) -> List<Entries> {
  var working = List.filled(shape.entry_count(), Complexes {})
  var built = List.filled(shape.entry_count(), [u32(0); lanes])
  build_entries(shape, batch.rotations, precision, edit working, edit built)
  built
}

// The loss for one member of each of a batch's groups.
simd fn member_loss(shape: Shape, batch: Batch, member: Size, decoded: [Entries]) -> Size {
  require decoded.size == shape.entry_count()

  ideal = batch.members[member * decoded.size..][..decoded.size]

  // These have 56 bits after the point, and each of up to 8 streams adds less than 1.1.
  var lost = [0; lanes]
  for start in 0..ideal.size by shape.antennas {
    (v, w) = (ideal[start..][..shape.antennas], decoded[start..][..shape.antennas])
    (vw, vv, ww) = (inner_products(v, w), inner_products(v, v).re, inner_products(w, w).re)
    for k in 0..lanes {
      delivered = Int(vw.re[k]) * vw.re[k] +% Int(vw.im[k]) * vw.im[k]
      lost[k] = lost[k] +% Int(vv[k]) * ww[k] -% delivered
    }
  }

  var total = 0
  for k in 0..lanes { total += lost[k] >> 24 }
  total
}

// The rest of this file is only for the proofs.

// What a setting loses, if every batch is made afresh and measured to its end.
pub spec fn whole_loss(layout: Layout, matrices: [Complex], setting: Setting) -> Int {
  batches_loss(layout, matrices, setting, batch_count(layout, setting.grouping))
}

spec fn batches_loss(layout: Layout, matrices: [Complex], setting: Setting, count: Int) -> Int {
  range_list(0, count).sum(index => {
    if known_batch(layout, matrices, setting.grouping, index) is some(batch) {
      batch_loss(layout.shape, batch, setting.precision)
    } else {
      0
    }
  })
}

spec fn batch_loss(shape: Shape, batch: Batch, precision: Precision) -> Int {
  claim result >= 0

  members_loss(shape, batch, precision, batch.member_count)
}

spec fn members_loss(shape: Shape, batch: Batch, precision: Precision, count: Int) -> Int {
  range_list(0, count).sum(member => known_loss(shape, batch, precision, member) else 0)
}

internal spec fn are_first_batches(
  batches: [Batch],
  layout: Layout,
  matrices: [Complex],
  grouping: Grouping,
) -> Bool {
  every index, batch in batches { known_batch(layout, matrices, grouping, index) == batch }
}

// To a proof, these are none if the call panics. The sums above then count 0, which can only make a
// setting harder to beat.
fn known_batch(layout: Layout, matrices: [Complex], grouping: Grouping, index: Int) -> Batch? {
  make_batch(layout, matrices, grouping, index)
}

fn known_loss(shape: Shape, batch: Batch, precision: Precision, member: Int) -> Size? {
  member_loss(shape, batch, member, decoded_matrices(shape, batch, precision))
}
