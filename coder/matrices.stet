// Matrices in the form that callers give and get.

import ./fixed_point { Complexes, Lane, lanes }
import ./layout { Group, Layout, Shape, max_frequencies }
import ./model { Rotation, built_column_is_short, decoded_column, longest, rounded }
import ./rotations { Rotations, column_in, lane_has_rotations, rebuild, rotations_in }
import ./setting { Precision }
import ./vectors { Number, parts_are_within, power_grows, zero }

part proofs/matrices

// An entry of a matrix, with 14 bits after the point.
pub data Complex { re: i16 = 0, im: i16 = 0 }

pub const one: i16 = 1 << 14

// A decoded column's squared length is within this of 1, and its inner product with another is
// within this of 0.
pub const tolerance = 0.006

// The same entry of 16 matrices. Each is packed in a word, with `re` in the low half, because a
// loop that builds records isn't vectorized.
internal type Entries = [u32; lanes]

internal inline fn packed(entry: Complex) -> u32 {
  claim unpacked(result) == entry by bits

  u32(u16.wrap(entry.re)) | (u32(u16.wrap(entry.im)) << 16)
}

internal inline fn unpacked(word: u32) -> Complex {
  Complex { re: i16.wrap(word), im: i16.wrap(word >> 16) }
}

// Returns `re` and `im`, wide enough to multiply.
internal inline fn parts(word: u32) -> (i32, i32) {
  claim result.0 == unpacked(word).re and result.1 == unpacked(word).im by bits

  (i32.wrap(word <<% 16) >> 16, i32.wrap(word) >> 16)
}

// Rounds away the extra bit that the rotations work with.
inline fn narrowed(working: Complexes) -> Entries {
  proved require every k in 0..lanes { working.lane(k).has_parts_within(longest) }

  claim every k in 0..lanes { unpacked(result[k]).number() == rounded(working.lane(k), 1) }

  var entries: Entries = [0; lanes]
  for k in 0..lanes { entries[k] = narrowed_entry(working.re[k], working.im[k]) }
  entries
}

inline fn narrowed_entry(re: i32, im: i32) -> u32 {
  proved require -longest <= re <= longest and -longest <= im <= longest

  claim unpacked(result).re == (re + 1) >> 1 and unpacked(result).im == (im + 1) >> 1 by bits

  (u32.wrap((re +% 1) >> 1) & 0xffff) | (u32.wrap((im +% 1) >> 1) <<% 16)
}

// Builds the matrices that 16 groups' rotations describe. `working` is only scratch space.
internal inline fn build_entries(
  shape: Shape,
  rotations: [Rotations],
  precision: Precision,
  edit working: [Complexes],
  edit built: [Entries],
) {
  require working.size == shape.entry_count(), built.size == working.size
  require rotations.size == shape.rotation_count()

  claim are_built(built, shape, rotations, precision)

  rebuild(shape, rotations, precision, edit working)
  for i in 0..built.size {
    invariant every j in 0..i {
      every k in 0..lanes {
        unpacked(built[j][k]).number() == rounded(working[j].lane(k), 1)
      }
    }

    prove every k in 0..lanes { working[i].lane(k).has_parts_within(longest) } by {
      lane_has_rotations(rotations, precision, k)
      entry_is_short(working, shape, rotations_in(rotations, precision, k), i, k)
    }

    built[i] = narrowed(working[i])
  }
}

// Returns a matrix for each active frequency, which is the one that its group's rotations describe.
internal simd fn expand(
  layout: Layout,
  groups: [Group],
  precision: Precision,
  rotations: [Rotations],
) -> List<Complex> {
  require groups.size <= max_frequencies
  require rotations.size == rotations_size(layout.shape, groups.size)
  proved require layout.is_covered_by(groups)

  claim result.size == layout.entry_count()
  claim are_expanded(result, layout.shape, groups, rotations, precision, groups.size)

  shape = layout.shape
  (size, per_group) = (shape.entry_count(), shape.rotation_count())
  var matrices = List.filled(layout.entry_count(), Complex {})
  var working = List.filled(size, Complexes {}), built = List.filled(size, [u32(0); lanes])
  for start in 0..groups.size by lanes {
    first = start / lanes * per_group
    build_entries(shape, rotations[first..first + per_group], precision, edit working, edit built)
    for lane in 0..min(lanes, groups.size - start) {
      // The earlier groups' frequencies have their matrices, and this group's lie after them.
      invariant are_expanded(matrices, shape, groups, rotations, precision, start + lane)

      spec before = matrices
      share(edit matrices, groups[start + lane], built, lane)
      proof one_more_is_expanded(
        before,
        matrices,
        shape,
        groups,
        rotations,
        precision,
        built,
        start + lane,
      )
    }
  }

  matrices
}

// Gives each member of a group the matrix in one lane of `built`.
inline fn share(edit matrices: [Complex], group: Group, built: [Entries], lane: Lane) {
  require group.end * built.size <= matrices.size

  claim is_shared(old matrices, matrices, group.start, group.end, built, lane)

  size = built.size
  first = group.start * size
  edit shared = matrices[first..first + size]
  for i in 0..size { shared[i] = unpacked(built[i][lane]) }
  for position in group.start + 1..group.end {
    invariant is_shared(old matrices, matrices, group.start, position, built, lane)

    matrices.copy_items(first, position * size, size)
  }
}

// The length of a list that has the rotations of the first 16 groups, one group in each lane, then
// those of the next 16, and so on.
internal fn rotations_size(shape: Shape, group_count: Size) -> Size {
  require group_count <= max_frequencies

  group_count.ceil_div(lanes) * shape.rotation_count()
}

// The rest of this file is only for claims.

internal spec fn Complex.number(self) -> Number { Number { re: @re, im: @im } }

// The column of one stream, at the active frequency that has this position.
pub spec fn column_at(matrices: [Complex], shape: Shape, position: Int, stream: Int) -> [Number] {
  claim result.size == shape.antennas

  range_list(0, shape.antennas).map(row => {
    at = position * shape.entry_count() + stream * shape.antennas + row
    if matrices.get(at) is some(entry) { entry.number() } else { zero() }
  })
}

// Whether the matrix at this position is the one that the rotations describe.
pub spec fn has_matrix(
  matrices: [Complex],
  shape: Shape,
  position: Int,
  rotations: [Rotation],
) -> Bool {
  every stream in 0..shape.streams {
    column_at(matrices, shape, position, stream)
      == decoded_column(shape.antennas, stream, rotations)
  }
}

// A column of one lane's matrix.
internal spec fn column_of(entries: [Entries], shape: Shape, stream: Int, k: Lane) -> [Number] {
  claim result.size == shape.antennas

  range_list(0, shape.antennas).map(row => {
    if entries.get(stream * shape.antennas + row) is some(words) {
      unpacked(words[k]).number()
    } else {
      zero()
    }
  })
}

internal spec fn are_built(
  built: [Entries],
  shape: Shape,
  rotations: [Rotations],
  precision: Precision,
) -> Bool {
  every stream in 0..shape.streams {
    every k in 0..lanes {
      column_of(built, shape, stream, k)
        == decoded_column(shape.antennas, stream, rotations_in(rotations, precision, k))
    }
  }
}

// One group's rotations, after rounding.
internal spec fn group_rotations(
  rotations: [Rotations],
  shape: Shape,
  precision: Precision,
  group: Int,
) -> [Rotation] {
  first = group / lanes * shape.rotation_count()
  if group < 0 or first + shape.rotation_count() > rotations.size { return [] }
  rotations_in(rotations[first..first + shape.rotation_count()], precision, group % lanes)
}

// Whether each member of the first `count` groups has its group's matrix.
internal spec fn are_expanded(
  matrices: [Complex],
  shape: Shape,
  groups: [Group],
  rotations: [Rotations],
  precision: Precision,
  count: Int,
) -> Bool {
  count <= groups.size and every index in 0..count {
    every position in groups[index].start..groups[index].end {
      has_matrix(matrices, shape, position, group_rotations(rotations, shape, precision, index))
    }
  }
}
