// An eye at `spot` that faces north, and moves north at 60% of light speed unless it's told
// otherwise.
pub fn eye_at(
  spot: Vector,
  north: spacetime.Reach = 12_000,
  facing: walker.Heading = 0,
  seconds: Int = 0,
) -> Eye {
  point = town.point_at(Vector(spot.x, spot.y, 1.7))
  Eye(Pose { point, town_time: seconds * million, stride: Stride { north }, facing })
}

test "at rest, things are where they are and keep their colors" {
  seen = eye_at(Vector(1.0, 2.0), north: 0).see(Vector(4.0, 6.0, 1.7))
  expect seen == Sighting { offset: Vector(3.0, 4.0), doppler: 1.0 }
}

test "at 60% of light speed, light is doubled in frequency ahead and halved behind" {
  eye = eye_at(Vector {})
  expect eye.see(Vector(0.0, 10.0, 1.7)).doppler.is_near(2.0, 1e-9)
  expect eye.see(Vector(0.0, -10.0, 1.7)).doppler.is_near(0.5, 1e-9)
}

test "at 60% of light speed, what's right beside her shows 53 degrees from ahead" {
  seen = eye_at(Vector {}).see(Vector(8.0, 0.0, 1.7))
  expect seen.offset.bearing().to_degrees().is_near(53.13, 0.01)
  expect seen.doppler.is_near(1.25, 1e-9)
}

test "tracing a sighting leads back to its source" (stride: Stride, x: i8, y: i8) {
  eye = Eye(Pose { ..Pose.of(Walker()), stride })
  source = Vector(F64(x), F64(y), 9.0)
  seen = eye.see(source)
  traced = eye.trace(seen.offset)
  expect (eye.position + traced.offset - source).length() < 1e-6
  expect traced.doppler.is_near(seen.doppler, 1e-6)
}

test "the point halfway along a line looks as far from one end as from the other" (
  stride: Stride,
  first: (i8, i8),
  second: (i8, i8),
) {
  eye = Eye(Pose { ..Pose.of(Walker()), stride })
  (from, to) = (Vector(F64(first.0), F64(first.1), 9.0), Vector(F64(second.0), F64(second.1)))
  [start, middle, end] =
    [from, eye.halfway(from, to), to].map(at => eye.see(at).offset.unit()) else return
  expect (middle - start).length().is_near((middle - end).length(), 1e-6)
}
