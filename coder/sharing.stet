// Finds the one matrix that stands for each group of frequencies.

import ./fixed_point { Complexes, Reals, lanes, round_product, working_one }
import ./layout { Group, Layout, Shape }
import ./matrices { Complex, Entries, packed, parts }
import ./rotations { Rotations, decompose, have_small_tilts }
import ./setting { Grouping }

// Up to 16 groups, one in each lane.
internal type Batch {
  // A matrix for each member of the groups, with the middle one first. A lane that has run out of
  // members holds zeros, which add nothing to any sum.
  internal readonly members: List<Entries>,
  internal readonly member_count: Size,
  // The rotations of the matrices that the groups share, before rounding.
  internal readonly rotations: List<Rotations>,
}
  claim have_small_tilts(@rotations)

internal fn batch_count(layout: Layout, grouping: Grouping) -> Size {
  layout.groups(grouping).size.ceil_div(lanes)
}

// No column of `matrices` may be much longer than 1, or the sums here would wrap.
internal fn make_batch(
  layout: Layout,
  matrices: [Complex],
  grouping: Grouping,
  index: Size,
) -> Batch {
  shape = layout.shape
  groups = layout.groups(grouping)[index * lanes..].first_items(lanes)
  members = gather(shape, matrices, groups)
  var mean = average(shape, members, groups)
  var rotations = List.filled(shape.rotation_count(), Rotations {})
  decompose(shape, edit mean, edit rotations)
  Batch { members, member_count: members.size / shape.entry_count(), rotations }
}

fn gather(shape: Shape, matrices: [Complex], groups: [Group]) -> List<Entries> {
  require groups.size <= lanes

  size = shape.entry_count()
  var most_members = 0
  for group in groups { most_members = max(most_members, group.size()) }

  var members = List.filled(most_members * size, [u32(0); lanes])
  for lane, group in groups {
    middle = group.size() / 2
    for member in 0..group.size() {
      position = group.start
        + if member == 0 { middle } else if member == middle { 0 } else { member }
      edit target = members[member * size..][..size]
      for i, entry in matrices[position * size..][..size] { target[i][lane] = packed(entry) }
    }
  }

  members
}

// Averages each column over a group's members. Their phases are arbitrary and would cancel, so each
// is first multiplied by its inner product with the middle member's column, which lines it up with
// that one. This is a step of the power method, toward the direction that loses the least.
simd fn average(shape: Shape, members: [Entries], groups: [Group]) -> List<Complexes> {
  require groups.size <= lanes

  // Dividing each term by the group's size keeps a sum within 1.1 * 2^29.
  var portion: Reals = [0; lanes]
  for lane, group in groups { portion[lane] = working_one / i32(group.size()) }

  var mean = List.filled(shape.entry_count(), Complexes {})
  for member in members.chunks(mean.size) {
    for start in 0..mean.size by shape.antennas {
      column = member[start..][..shape.antennas]
      var weight = inner_products(column, members[start..][..shape.antennas])
      for k in 0..lanes {
        weight.re[k] = round_product((weight.re[k] >> 13) *% portion[k])
        weight.im[k] = round_product((weight.im[k] >> 13) *% portion[k])
      }

      edit sums = mean[start..][..shape.antennas]
      for i, entries in column {
        var sum = sums[i]
        for k in 0..lanes {
          (re, im) = parts(entries[k])
          sum.re[k] = sum.re[k] +% re *% weight.re[k] -% im *% weight.im[k]
          sum.im[k] = sum.im[k] +% re *% weight.im[k] +% im *% weight.re[k]
        }

        sums[i] = sum
      }
    }
  }

  // From 29 bits after the point to 15.
  for edit sum in mean {
    for k in 0..lanes {
      sum.re[k] = round_product(sum.re[k] *% 2)
      sum.im[k] = round_product(sum.im[k] *% 2)
    }
  }

  mean
}

// The exact inner product of two columns, with `a` conjugated. It has 28 bits after the point.
internal inline fn inner_products(a: [Entries], b: [Entries]) -> Complexes {
  require a.size == b.size

  var re: Reals = [0; lanes], im: Reals = [0; lanes]
  for i in 0..a.size {
    for k in 0..lanes {
      (a_re, a_im) = parts(a[i][k])
      (b_re, b_im) = parts(b[i][k])
      re[k] = re[k] +% (a_re *% b_re +% a_im *% b_im)
      im[k] = im[k] +% (a_re *% b_im -% a_im *% b_re)
    }
  }

  Complexes { re, im }
}
