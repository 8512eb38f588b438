// The two choices that trade a report's length against its accuracy.

// The bits in a tilt angle. A tilt spans a quarter turn and a phase a whole one, so a phase gets
// two bits more, and both are rounded to the same step.
pub type Precision = Int where 1 <= it <= max_precision

pub const max_precision = 8

// Frequencies may share a matrix if they're less than `width` apart.
pub table Grouping | width: Size {
  by_1             | 1
  by_2             | 2
  by_4             | 4
  by_8             | 8
  by_16            | 16
  by_32            | 32
  by_64            | 64
}

// In an even report, one width serves the whole band. An uneven one has a map of its groups.
pub type Kind = even(Grouping) | uneven

pub data Setting { precision: Precision, grouping: Grouping }

Setting is Shown {
  fn text(self) -> Text {
    "{@precision}-bit tilts, {phase_bits(@precision)}-bit phases, groups of {@grouping.width}"
  }
}

pub fn phase_bits(precision: Precision) -> Size { precision + 2 }

// A rotation is a phase and a tilt.
pub fn rotation_bits(precision: Precision) -> Size { phase_bits(precision) + precision }
