import ../tests/samples { radians }

type Part = i32 where -36_000 <= it <= 36_000

fn whole(x: F64) -> Int { nearest(x) else panic("not a number") }

// How far the length and angle that `polars` finds lead from the point that it was given.
fn polar_error(x: i32, y: i32) -> F64 {
  polar = polars([x; lanes], [y; lanes])
  (length, angle) = (F64(polar.length[0]), radians(polar.angle[0]))
  (length * angle.cos() - F64(x)).hypot(length * angle.sin() - F64(y))
}

test "a length and an angle lead back to their point" (x: Part, y: Part) {
  if F64(x).hypot(F64(y)) <= 1.1 * F64(working_one) { expect polar_error(x, y) < 5.0 }
}

test "lengths and angles lead back to their points all around the circle, at any length" {
  for length in [0.0, 1.0, 100.0, 32_768.0, 36_045.0] {
    for degrees in 0..360 {
      angle = F64(degrees).to_radians()
      (x, y) = (whole(length * angle.cos()), whole(length * angle.sin()))
      expect polar_error(i32(x), i32(y)) < 5.0
    }
  }
}

test "every cosine and sine in the table is correctly rounded" {
  for i in 0..4096 {
    angle = u32(i << 20)
    found = turns([angle; lanes])
    expect (F64(found.cos[0]) - radians(angle).cos() * 32_768.0).abs() <= 0.5
    expect (F64(found.sin[0]) - radians(angle).sin() * 32_768.0).abs() <= 0.5
  }
}

test "a fine turn is within a unit of the true one, at any angle" (angle: u32) {
  found = fine_turns([angle; lanes])
  expect (F64(found.cos[0]) - radians(angle).cos() * 32_768.0).abs() <= 1.02
  expect (F64(found.sin[0]) - radians(angle).sin() * 32_768.0).abs() <= 1.02
}

test "an angle just short of a whole turn rounds to none" {
  found = turns([u32.max_value(); lanes])
  expect found.cos[0] == working_one and found.sin[0] == 0
}

test turn {
  1000, 0, 0, 32_768              => (0, 1000)
  3, -4, -32_768, 0               => (-3, 4)
  25_487, 25_487, 23_170, -23_170 => (36_043, 0)
}
