// Runs the largest layout with only one frequency in 127 measured, so that blanks are filled from
// as far away as they may be.

import steering { Complex, Setting }
import ./common { check_report, largest_room }

fn main() {
  (layout, whole) = largest_room()
  var blanked = List<Complex>(), copied = List<Complex>()
  for position in 0..1 << 16 {
    source = (position + 63) / 127 * 127
    matrix = whole[64 * source..][..64]
    copied.extend(matrix)
    if source == position { blanked.extend(matrix) } else { blanked.grow_by(64, Complex {}) }
  }

  even = steering.encode(layout, blanked, 2_000_000)
  check_report(layout, blanked, even.report, even.matrices, even.loss, 2_000_000)
  best = steering.encode_adaptive(layout, blanked, 2_000_000)
  check_report(layout, blanked, best.report, best.matrices, best.loss, 2_000_000)

  (setting, singles) = (Setting { precision: 8, grouping: :by_1 }, List.filled(1 << 16, 1))
  if steering.encode_with(layout, blanked, setting).report
      != steering.encode_with(layout, copied, setting).report {
    panic("an even report's blanks aren't filled as they would be by hand")
  }

  if steering.encode_groups(layout, blanked, 8, singles).report
      != steering.encode_groups(layout, copied, 8, singles).report {
    panic("an uneven report's blanks aren't filled as they would be by hand")
  }
}
