const origin = Point { x: 0, y: 0, z: 0 }

test "light takes ten seconds to come forty meters" {
  clock = Point { x: 24 * million, y: -32 * million, z: 0 }
  expect moment_seen(clock, origin, 25 * million) == 15 * million
}

test "a clock's height counts toward its distance" {
  clock = Point { x: 0, y: 12 * million, z: 16 * million }
  expect moment_seen(clock, origin, 0) == -5 * million
}

test "a clock at her eye shows the present, and one a hair away doesn't" {
  expect moment_seen(origin, origin, 7) == 7
  expect moment_seen(Point { ..origin, x: 1 }, origin, 7) == 6
}

test "light crosses the whole map without overflow" {
  far = 500 * million
  seen = moment_seen(Point { x: far, y: far, z: far }, Point { x: -far, y: -far, z: -far }, 0)
  expect seen == -433_012_702
}

test "at three fifths of light speed, four ticks on the watch are five in town" {
  stride = Stride { north: 12_000 }
  expect stride.town_time() == 5_000
  expect stride.thousandths_of_light() == 600
}

test "standing still costs the watch nothing" {
  expect Stride {}.town_time() == tick
  expect Stride {}.thousandths_of_light() == 0
}

test "the longest stride is still slower than light" {
  expect Stride { east: longest_reach, north: -longest_reach }.thousandths_of_light() == 998
}

test "the speedometer rounds down just once" {
  // It's 16.03 micrometers while light goes 16,004, which is a hair over a thousandth.
  expect Stride { east: 1, north: 16 }.as_percent() == "0.1%"
  expect Stride { north: 16 }.as_percent() == "0.0%"
}

test "the speedometer's text is its reading, in percent" (stride: Stride) {
  expect stride.as_percent() == "{(F64(stride.thousandths_of_light()) / 10.0).to_fixed(1)}%"
}

test "town time is the watch's, stretched by the Lorentz factor" (stride: Stride) {
  town_time = F64(stride.town_time())
  speed = F64(stride.east).hypot(F64(stride.north)) / town_time / 4.0
  watch_time = town_time * (1.0 - speed * speed).sqrt()
  expect watch_time.is_near(4000.0, 20.0)
}
