import ./eye { eye_at }
import ./spacetime { Reach }
import ./walker { Heading }

// She's at (0, 0), and goes `north` micrometers in each tick.
pub fn lens_at_origin(north: Reach, facing: Heading = 0) -> Lens {
  Lens(eye_at(Vector {}, north: north, facing: facing), 1000.0, 500.0)
}

test "at rest, 45 degrees to the right is the screen's right edge" {
  dot = lens_at_origin(0).project(Vector(10.0, 10.0, 3.7))
  expect dot.x.is_near(1000.0, 1e-6) and dot.y.is_near(190.0, 1e-6)
}

test "at 60% of light speed, things ahead are half the size and things behind are double" {
  expect lens_at_origin(12_000).project(Vector(0.0, 10.0, 1.7)).scale.is_near(25.0, 1e-6)
  expect lens_at_origin(12_000, facing: 180_000)
    .project(Vector(0.0, -10.0, 1.7)).scale
    .is_near(100.0, 1e-6)
}

test "nothing that lands on the screen is culled" (
  north: Reach,
  facing: Heading,
  x: i8,
  y: i8,
  z: u8,
) {
  lens = lens_at_origin(north, facing: facing)
  point = Vector(F64(x), F64(y), F64(z) / 8.0)
  dot = lens.project(point)
  if dot.scale > 0.0 and 0.0 < dot.x < 1000.0 and 0.0 < dot.y < 500.0 {
    expect lens.may_show(point, 0.0)
    expect lens.may_show(point + Vector(3.0, -4.0), 5.001)
  }
}

test "what's behind her is culled at rest, and comes into view at speed" {
  behind = Vector(10.0, -10.0, 1.7)
  expect not lens_at_origin(0).may_show(behind, 1.0)
  expect lens_at_origin(110_000).may_show(behind, 1.0)
}

// Whole eighths of a turn, and her own eye's height, put points on the very line of her gaze.
test "whatever she sees behind her lands on the rim, and never on the screen" (
  north: Reach,
  meters: u8,
) {
  for facing in 0..360_000 by 45_000 {
    lens = lens_at_origin(north, facing: facing)
    for bearing in 0..360_000 by 45_000 {
      for height in [0.0, 1.7, 9.0] {
        point = Vector.toward(walker.radians(bearing)) * (F64(meters) + 1.0) + up * height
        if lens.eye.see(point).offset.dot(lens.eye.forward) > 0.0 { continue }
        dot = lens.project(point)
        expect not lens.shows(point)
        expect (dot.x - lens.width / 2.0).hypot(dot.y - lens.horizon).is_near(lens.rim, 1e-6)
      }
    }
  }
}
