// Measures the signal strength that sharing and rounding lose.
//
// Steering along w, where v was ideal, delivers the power |v.w|^2 of a possible |v|^2 |w|^2. We add
// up the difference. It's worked out exactly from the entries, so it's never negative, and a
// direction that's a little too long gains nothing by it.

import ./fixed_point { Complexes, lanes }
import ./layout { Shape }
import ./matrices { Entries, narrowed }
import ./rotations { rebuild }
import ./setting { Precision }
import ./sharing { Batch, inner_products }

// Both powers are summed over every stream and active frequency, and have 32 bits after the point.
pub data Loss { lost: Size, possible: Size } where possible > 0

// The share of the power that's lost, from 0 to 1. `possible` takes a decoded direction's length as
// exactly 1, so a total loss could otherwise come to a little more.
pub fn Loss.fraction(self) -> F64 { F64(min(@lost, @possible)) / F64(@possible) }

// How much weaker the signal is, as a positive number.
pub fn Loss.decibels(self) -> F64 { 10.0 * (1.0 / (1.0 - @fraction())).log10() }

// The power that's lost if the batches' rotations are rounded to `precision`. It gives up and
// returns none as soon as that's more than `limit`.
internal fn lost_power(
  shape: Shape,
  batches: [Batch],
  precision: Precision,
  limit: Size? = none,
) -> Size? {
  var lost: Size = 0
  for batch in batches {
    decoded = decoded_matrices(shape, batch, precision)
    for member in batch.members.chunks(decoded.size) {
      lost += member_loss(shape, member, decoded)
      if limit is some(most) and lost > most { return none }
    }
  }

  lost
}

simd fn decoded_matrices(shape: Shape, batch: Batch, precision: Precision) -> List<Entries> {
  var working = List.filled(shape.entry_count(), Complexes {})
  rebuild(shape, batch.rotations, precision, edit working)
  working.map(entry => narrowed(entry))
}

// The loss for one member of each of a batch's groups.
simd fn member_loss(shape: Shape, ideal: [Entries], decoded: [Entries]) -> Size {
  require ideal.size == shape.entry_count(), decoded.size == ideal.size

  // These have 56 bits after the point, and each of up to 8 streams adds less than 1.1.
  var lost = [0; lanes]
  for start in 0..ideal.size by shape.antennas {
    (v, w) = (ideal[start..][..shape.antennas], decoded[start..][..shape.antennas])
    (vw, vv, ww) = (inner_products(v, w), inner_products(v, v).re, inner_products(w, w).re)
    for k in 0..lanes {
      delivered = Int(vw.re[k]) * vw.re[k] +% Int(vw.im[k]) * vw.im[k]
      lost[k] = lost[k] +% Int(vv[k]) * ww[k] -% delivered
    }
  }

  var total = 0
  for k in 0..lanes { total += lost[k] >> 24 }
  total
}
