// Complex numbers and vectors in exact arithmetic, for claims and proofs. None of it is compiled.

part proofs/vectors

pub spec data Number { re: Int, im: Int }

pub spec fn zero() -> Number { Number { re: 0, im: 0 } }

pub spec fn Number.plus(self, other: Number) -> Number {
  Number { re: @re + other.re, im: @im + other.im }
}

pub spec fn Number.minus(self, other: Number) -> Number {
  Number { re: @re - other.re, im: @im - other.im }
}

pub spec fn Number.scaled(self, factor: Int) -> Number {
  Number { re: @re * factor, im: @im * factor }
}

pub spec fn Number.times(self, other: Number) -> Number {
  Number { re: @re * other.re - @im * other.im, im: @re * other.im + @im * other.re }
}

// The product, with `self` conjugated.
pub spec fn Number.overlap(self, other: Number) -> Number {
  Number { re: @re * other.re + @im * other.im, im: @re * other.im - @im * other.re }
}

// The squared length.
pub spec fn Number.power(self) -> Int { @re * @re + @im * @im }

// Whether its length is at most `most`.
pub spec fn Number.is_within(self, most: Int) -> Bool { most >= 0 and @power() <= most * most }

// Whether each of its two parts is.
pub spec fn Number.has_parts_within(self, most: Int) -> Bool {
  -most <= @re <= most and -most <= @im <= most
}

// The inner product, with `a` conjugated.
pub spec fn dot(a: [Number], b: [Number]) -> Number { dot_of_first(a, b, a.size) }

pub spec fn dot_of_first(a: [Number], b: [Number], count: Int) -> Number {
  if count <= 0 or count > a.size or count > b.size { return zero() }
  dot_of_first(a, b, count - 1).plus(a[count - 1].overlap(b[count - 1]))
}

// A vector's squared length.
pub spec fn power(a: [Number]) -> Int { dot(a, a).re }
