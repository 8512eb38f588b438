// Makes up the steering matrices that a receiver might measure in a room with echoes.

import math { tau }
import random
import steering { Complex, Layout }

// An echo's delay is how far its phase turns from one frequency to the next, in radians.
data Echo { delay: F64, gains: List<Phasor> }
data Phasor { re: F64 = 0.0, im: F64 = 0.0 }

pub fn measure(layout: Layout, seed: Int) -> List<Complex> {
  var rng = random.new(seed), entries = List<Complex>()
  echoes = List.filled_by(12, i => Echo {
    delay: tau * F64(i) / 2000.0,
    gains: List.filled_by(layout.shape.entry_count(), _ => Phasor {
      re: rng.normal(),
      im: rng.normal(),
    }),
  })

  for frequency in layout.frequencies {
    var channel = List.filled(layout.shape.entry_count(), Phasor {})
    for echo in echoes {
      angle = echo.delay * F64(frequency)
      add(edit channel, Phasor { re: angle.cos(), im: angle.sin() }, echo.gains)
    }

    make_orthonormal(edit channel, layout.shape.antennas)
    for x in channel { entries.push(Complex { re: fixed(x.re), im: fixed(x.im) }) }
  }

  entries
}

// The Gram-Schmidt process.
fn make_orthonormal(edit matrix: [Phasor], antennas: Size) {
  for start in 0..matrix.size by antennas {
    var column = copy matrix[start..start + antennas]
    for earlier in matrix[..start].chunks(antennas) {
      overlap = dot(earlier, column)
      add(edit column, Phasor { re: -overlap.re, im: -overlap.im }, earlier)
    }

    length = dot(column, column).re.sqrt()
    for i, x in column {
      matrix[start + i] = Phasor { re: x.re / length, im: x.im / length }
    }
  }
}

fn add(edit sums: [Phasor], factor: Phasor, terms: [Phasor]) {
  for i, term in terms {
    sums[i].re += factor.re * term.re - factor.im * term.im
    sums[i].im += factor.re * term.im + factor.im * term.re
  }
}

fn dot(a: [Phasor], b: [Phasor]) -> Phasor {
  var sum = Phasor {}
  for i, x in a {
    sum.re += x.re * b[i].re + x.im * b[i].im
    sum.im += x.re * b[i].im - x.im * b[i].re
  }

  sum
}

fn fixed(x: F64) -> i16 {
  i16((x * F64(steering.one)).round().to_int() else panic("a column has no length"))
}
