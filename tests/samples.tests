// Inputs for the tests, and conversions to and from the plain version's numbers.

import random
import steering { Complex, Frequency, Layout, Shape }
import ./plain { Matrix, Number }

// Runs of neighbors, with a few gaps of up to 80 between them.
pub fn any_layout(edit rng: random.Rng, shape: Shape, count: Size) -> Layout {
  var frequencies: List<Frequency> = [i16(rng.between(-2000, 0))]
  for i in 1..count {
    frequencies.push(
      frequencies[i - 1] + i16(if rng.chance(0.05) { rng.between(2, 80) } else { 1 })
    )
  }

  Layout.new(shape.antennas, shape.streams, frequencies)
}

pub fn to_plain(layout: Layout, entries: [Complex]) -> List<Matrix> {
  numbers = entries.map(x => Number { re: F64(x.re) / 16_384.0, im: F64(x.im) / 16_384.0 })
  numbers.chunks(layout.shape.entry_count()).map(matrix => {
    matrix.chunks(layout.shape.antennas).map(column => copy column)
  })
}
