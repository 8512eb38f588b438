// Measures the signal strength that sharing and rounding lose.
//
// Steering along w, where v was ideal, delivers the power |v.w|^2 of a possible |v|^2 |w|^2. We add
// up the difference. It's worked out exactly from the entries, so it's never negative, and a
// direction that's a little too long gains nothing by it.

import ./fixed_point { Complexes, lanes }
import ./layout { Layout, Shape }
import ./matrices { Complex, Entries, narrowed }
import ./rotations { rebuild }
import ./setting { Precision, Setting }
import ./sharing { Batch, batch_count, inner_products, make_batch }

// Both powers are summed over every stream and active frequency, and have 32 bits after the point.
pub data Loss { lost: Size, possible: Size } where possible > 0

// The share of the power that's lost, from 0 to 1. `possible` takes a decoded direction's length as
// exactly 1, so a total loss could otherwise come to a little more.
pub fn Loss.fraction(self) -> F64 { F64(min(@lost, @possible)) / F64(@possible) }

// How much weaker the signal is, as a positive number.
pub fn Loss.decibels(self) -> F64 { 10.0 * (1.0 / (1.0 - @fraction())).log10() }

// The power that's lost with this setting. It gives up and returns none as soon as that's more than
// `limit`. `batches` has those that were made so far for the setting's grouping, and gets any more
// that are needed, so none is made twice, or made for nothing.
internal fn lost_power(
  layout: Layout,
  matrices: [Complex],
  setting: Setting,
  edit batches: List<Batch>,
  limit: Size? = none,
) -> Size? {
  claim if limit is none { result is not none }

  var lost: Size = 0
  for index in 0..batch_count(layout, setting.grouping) {
    if index == batches.size {
      batches.push(make_batch(layout, matrices, setting.grouping, index))
    }

    batch = batches[index]
    decoded = decoded_matrices(layout.shape, batch, setting.precision)
    for member in batch.members.chunks(decoded.size) {
      lost += member_loss(layout.shape, member, decoded)
      if limit is some(most) and lost > most { return none }
    }
  }

  lost
}

simd fn decoded_matrices(shape: Shape, batch: Batch, precision: Precision) -> List<Entries> {
  var working = List.filled(shape.entry_count(), Complexes {})
  rebuild(shape, batch.rotations, precision, edit working)
  working.map(entry => narrowed(entry))
}

// The loss for one member of each of a batch's groups.
simd fn member_loss(shape: Shape, ideal: [Entries], decoded: [Entries]) -> Size {
  require ideal.size == shape.entry_count(), decoded.size == ideal.size

  // These have 56 bits after the point, and each of up to 8 streams adds less than 1.1.
  var lost = [0; lanes]
  for start in 0..ideal.size by shape.antennas {
    (v, w) = (ideal[start..][..shape.antennas], decoded[start..][..shape.antennas])
    (vw, vv, ww) = (inner_products(v, w), inner_products(v, v).re, inner_products(w, w).re)
    for k in 0..lanes {
      delivered = Int(vw.re[k]) * vw.re[k] +% Int(vw.im[k]) * vw.im[k]
      lost[k] = lost[k] +% Int(vv[k]) * ww[k] -% delivered
    }
  }

  var total = 0
  for k in 0..lanes { total += lost[k] >> 24 }
  total
}
