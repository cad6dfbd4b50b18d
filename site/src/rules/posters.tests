import ./eye { eye_at }
import ./outing
import ./pilot
import ./spacetime { Stride }
import ./vantages { window_shapes }

// Whether she can read the poster at some point as she goes north past it at a steady speed.
fn is_read(poster: Poster, percent: Int, is_looking_back: Bool) -> Bool {
  north = (16_000.0 * (F64(percent) / 100.0).atanh().sinh()).to_int_clamped(0, 200_000)
  facing = if is_looking_back { 180_000 } else { 0 }
  for y in 2..170 {
    eye = eye_at(Vector(poster.x, F64(y)), north: north, facing: facing)
    if in_sight(Lens(eye, 1000.0, 600.0)) is some(glimpse) and glimpse.poster == poster {
      if glimpse.legibility == :legible { return true }
    }
  }

  false
}

test "the speeds that suit each poster" {
  expect Poster.all.map(poster => poster.speeds()) == [(25, 67), (69, 88), (90, 96), (45, 77)]
}

test "a poster can be read all through its range of speeds, and not well outside it" {
  for poster in Poster.all {
    (slowest, fastest) = poster.speeds()
    is_looking_back = not poster.is_infrared()
    for percent in 0..=99 {
      is_readable = is_read(poster, percent, is_looking_back)
      if slowest <= percent <= fastest { expect is_readable }

      // Seen at a slant, the shift is weaker, so a little more speed will still do.
      if percent < slowest or percent > fastest + (100 - fastest) / 2 { expect not is_readable }
    }
  }
}

test "the West Lane poster can be read at the slowest speed that the logbook gives" {
  expect is_read(:hurry, Poster.hurry.speeds().0, false)
}

test "the ultraviolet poster can't be read by walking toward it" {
  for percent in 0..=99 { expect not is_read(:farewell, percent, false) }
}

test "at 60% of light speed, the first poster's ink arrives as blue light" {
  glimpse = in_sight(Lens(eye_at(Vector(-3.5, 28.0)), 1000.0, 600.0)) else panic("no poster")
  expect glimpse.legibility == :legible and glimpse.wavelength.round() == 451.0
}

// This doesn't use the Doppler formula. It compares how long a stride takes on her watch with how
// long the poster took to give off the waves that she meets during it. Close to the poster the
// shift changes within a stride, so she counts for just the middle thousandth of one.
fn wavelength_by_counting(poster: Poster, middle: Vector, stride: Stride) -> F64 {
  half = Vector(F64(stride.east), F64(stride.north)) / 2e6 / 1000.0
  in_town = F64(stride.town_time()) / 1e6 / 1000.0
  on_watch = (in_town * in_town - half.dot(half) / 4.0).sqrt()
  before = (poster.center() - (middle - half)).length()
  after = (poster.center() - (middle + half)).length()
  poster.ink * on_watch / (in_town - (after - before) / 4.0)
}

fn agrees_with_counting(poster: Poster, spot: Vector, stride: Stride) -> Bool {
  eye = Eye(Pose { point: town.point_at(spot), town_time: 0, stride, facing: 0 })
  (poster.wavelength_seen(eye) / wavelength_by_counting(poster, spot, stride)).is_near(1.0, 1e-5)
}

test "ink arrives at the wavelength that counting its waves gives, whichever way she goes" (
  poster: Poster,
  stride: Stride,
  x: i8,
  y: u8,
) {
  expect agrees_with_counting(poster, Vector(F64(x), F64(y), 1.7), stride)
}

test "it does so even right under the poster, at the longest of strides" {
  stride = Stride { east: -184_784, north: 162_018 }
  expect agrees_with_counting(:welcome, Vector(-4.0, 49.0, 1.7), stride)
}

fn read_from(x: F64, y: F64, north: Int, facing: Int = 0) -> Poster? {
  being_read(Lens(eye_at(Vector(x, y), north: north, facing: facing), 1000.0, 600.0))
}

test "ink that shows isn't enough while the letters look too small" {
  far = in_sight(Lens(eye_at(Vector(-3.5, 18.0)), 1000.0, 600.0))
  expect far?.legibility == :too_small and read_from(-3.5, 18.0, 12_000) is none
  expect read_from(-3.5, 28.0, 12_000) == :welcome
}

test "the North End poster is read from either side, since it shows through the archway" {
  expect read_from(0.0, 100.0, -12_000) == :farewell
  expect read_from(0.0, 150.0, 12_000, facing: 180_000) == :farewell
}

test "a poster isn't read with her back to it" {
  expect read_from(-3.5, 28.0, 12_000, facing: 180_000) is none
}

test "a poster isn't noticed through a house, or edge on" {
  (spot, expected) = each(
    (Vector(-9.0, 66.0), true),
    (Vector(-14.0, 66.0), false),
    (Vector(3.0, 59.0), true),
    (Vector(3.0, 51.0), false),
  )
  eye = Eye(Pose.standing(spot, Poster.welcome.center(), 0))
  expect is_noticed(:welcome, Lens(eye, 1000.0, 600.0)) == expected
}

test "from where the logbook walks her, a poster is read all through its range, in any window" {
  set_time_limit(120s)
  var missed = List<(Poster, Int, F64, F64)>()
  for poster in Poster.all {
    (slowest, fastest) = poster.speeds()
    var ready = outing.Outing()
    ready.walk_to(poster.run_up(), ending: :face(poster.center()))
    outing.pass(edit ready, 30)
    if not poster.is_infrared() { ready.turn_head() }
    for percent in [slowest, (slowest + fastest) / 2, fastest] {
      var stroll = copy ready, windows = window_shapes.list()
      stroll.set_pace(((F64(percent) / 100.0).atanh() * 10_000.0).to_int_clamped(0, 26_500))
      for _ in 0..10_000 {
        stroll.tick(pilot.Input {})

        // It doesn't count if she reads it while she's still getting up to speed.
        if stroll.walker.pace != stroll.pace { continue }
        windows.retain(((width, height)) => being_read(Lens(stroll.eye(), width, height)) != poster)
        if windows.is_empty() { break }
      }

      for (width, height) in windows { missed.push((poster, percent, width, height)) }
    }
  }

  expect missed == []
}
