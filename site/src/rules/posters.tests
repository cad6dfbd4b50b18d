import ./eye { eye_at }

// Whether she can read the poster at some point as she goes north past it at a steady speed.
fn is_read(poster: Poster, percent: Int, is_looking_back: Bool) -> Bool {
  north = (16_000.0 * (F64(percent) / 100.0).atanh().sinh()).to_int_clamped(0, 200_000)
  facing = if is_looking_back { 180_000 } else { 0 }
  for y in 2..170 {
    eye = eye_at(Vector(poster.x, F64(y)), north: north, facing: facing)
    if in_sight(Lens(eye, 1000.0, 600.0)) is some(glimpse) and glimpse.poster == poster {
      if glimpse.legibility == :legible { return true }
    }
  }

  false
}

test "the speeds that suit each poster" {
  expect Poster.all.map(poster => poster.speeds()) == [(25, 67), (68, 88), (90, 96), (44, 77)]
}

test "a poster can be read all through its range of speeds, and not well outside it" {
  for poster in Poster.all {
    (slowest, fastest) = poster.speeds()
    is_looking_back = not poster.is_infrared()
    for percent in 0..=99 {
      is_readable = is_read(poster, percent, is_looking_back)
      if slowest < percent <= fastest { expect is_readable }

      // Seen at a slant, the shift is weaker, so a little more speed will still do.
      if percent < slowest or percent > fastest + (100 - fastest) / 2 { expect not is_readable }
    }
  }
}

test "the ultraviolet poster can't be read by walking toward it" {
  for percent in 0..=99 { expect not is_read(:farewell, percent, false) }
}

test "at 60% of light speed, the first poster's ink arrives as blue light" {
  glimpse = in_sight(Lens(eye_at(Vector(-3.5, 28.0)), 1000.0, 600.0)) else panic("no poster")
  expect glimpse.legibility == :legible and glimpse.wavelength.round() == 451.0
}
