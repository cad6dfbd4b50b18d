import ./eye { eye_at }

test "a tram is seen where it was when its light left" (x: i8, y: u8, seconds: u16) {
  eye = eye_at(Vector(F64(x), F64(y)), seconds: seconds)
  for tram in trams_seen(eye) {
    seen = tram_point(tram, Vector(1.0, 5.0, 2.0), eye)

    // The tram does 3.2 meters a second, and five meters on board are three in town.
    expect seen.y.is_near(3.2 * eye.time_seen(seen) - 64.0 * F64(tram) + 3.0, 1e-6)
  }
}

test "no tram that's seen on the track is left out" (y: u8, seconds: u8) {
  eye = eye_at(Vector(44.0, F64(y)), seconds: seconds)
  end = Vector(0.0, each(-4.5, 4.5))
  for tram in -10..20 {
    if track_start < tram_point(tram, end, eye).y < track_end { expect trams_seen(eye).has(tram) }
  }
}

test "a tram at 80% of light speed is shifted threefold, coming and going" {
  eye = eye_at(Vector(54.0, 50.0), north: 0)
  expect beat(Vector(54.0, 0.0, 1.7), tram_velocity, eye).is_near(3.0, 1e-9)
  expect beat(Vector(54.0, 99.0, 1.7), tram_velocity, eye).is_near(1.0 / 3.0, 1e-9)
}

test "a point of the wheel is seen where it was when its light left" (x: i8, y: u8, turn: u8) {
  eye = eye_at(Vector(F64(x), F64(y)), seconds: 100)
  seen = wheel_point(F64(turn) / 256.0, wheel_radius, eye)
  expect (seen - wheel_point_at(F64(turn) / 256.0, wheel_radius, eye.time_seen(seen))).length()
    < 0.01
}

test "the wheel's rim moves at 70% of light speed, the way that it turns" {
  moved = wheel_point_at(0.1, wheel_radius, 0.001) - wheel_point_at(0.1, wheel_radius, 0.0)
  velocity = wheel_velocity(wheel_point_at(0.1, wheel_radius, 0.0))
  expect velocity.length().is_near(0.7, 1e-9) and (moved / 0.004 - velocity).length() < 0.001
}

test "an oncoming tram isn't left out while its stretched tail is still on the track" {
  expect trams_seen(eye_at(Vector(44.0, 216.0), seconds: 46)).has(-1)
}
