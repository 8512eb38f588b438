// Matrices in the form that callers give and get.

import ./fixed_point { Complexes, lanes }
import ./layout { Layout }
import ./rotations { Rotations, rebuild }
import ./setting { Setting }

// An entry of a matrix, with 14 bits after the point.
pub data Complex { re: i16 = 0, im: i16 = 0 }

pub const one: i16 = 1 << 14

// A decoded column's squared length is within this of 1, and its inner product with another is
// within this of 0. In units of 2^-16, `rebuild` is off by at most 176, and `narrowed` by 8 more.
// Columns that are each within e of exact ones have inner products within 2e + e^2, or 0.0057.
pub const tolerance = 0.006

// The same entry of 16 matrices. Each is packed in a word, with `re` in the low half, because a
// loop that builds records isn't vectorized.
internal type Entries = [u32; lanes]

internal inline fn packed(entry: Complex) -> u32 {
  u32(u16.wrap(entry.re)) | (u32(u16.wrap(entry.im)) << 16)
}

internal inline fn unpacked(word: u32) -> Complex {
  Complex { re: i16.wrap(word), im: i16.wrap(word >> 16) }
}

// Returns `re` and `im`, wide enough to multiply.
internal inline fn parts(word: u32) -> (i32, i32) {
  (i32.wrap(word <<% 16) >> 16, i32.wrap(word) >> 16)
}

// Rounds away the extra bit that the rotations work with. A part is about 1 at most, so it fits.
internal inline fn narrowed(working: Complexes) -> Entries {
  var entries: Entries = [0; lanes]
  for k in 0..lanes {
    (re, im) = ((working.re[k] +% 1) >> 1, (working.im[k] +% 1) >> 1)
    entries[k] = (u32.wrap(re) & 0xffff) | (u32.wrap(im) <<% 16)
  }

  entries
}

// Returns a matrix for each active frequency, which is the one that its group's rotations describe.
internal simd fn expand(layout: Layout, setting: Setting, rotations: [Rotations]) -> List<Complex> {
  claim result.size == layout.entry_count()

  shape = layout.shape
  (size, per_group) = (shape.entry_count(), shape.rotation_count())
  groups = layout.groups(setting.grouping)
  var matrices = List.filled(layout.entry_count(), Complex {})
  var working = List.filled(size, Complexes {}), built = List.filled(size, [u32(0); lanes])
  for start in 0..groups.size by lanes {
    first = start / lanes * per_group
    rebuild(shape, rotations[first..first + per_group], setting.precision, edit working)
    for i in 0..size { built[i] = narrowed(working[i]) }

    for lane, group in groups[start..].first_items(lanes) {
      edit shared = matrices[group.start * size..group.end * size]
      for i in 0..size { shared[i] = unpacked(built[i][lane]) }
      for member in 1..group.size() { shared.copy_items(0, member * size, size) }
    }
  }

  matrices
}
