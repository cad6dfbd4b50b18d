// Places to look from and windows to look through, for the tests of what she sees.
import ./eye { Eye, Pose }
import ./lens { Lens }
import ./town
import ./vector { Vector }
import ./walker { Heading, Pace, stride_for }

// From a narrow phone to the widest of monitors.
pub const window_shapes = [
  (320.0, 900.0), (390.0, 800.0), (1000.0, 600.0), (1280.0, 800.0), (844.0, 280.0), (3840.0, 950.0),
]

pub type East = Int where -48_000 <= it <= 48_000
pub type North = Int where -4_000 <= it <= 172_000

// Somewhere that she can stand, given in millimeters.
pub fn spot_near(x: East, y: North) -> Vector {
  picked = Vector(F64(x), F64(y)) / 1000.0
  if town.is_open_at(picked) { picked } else { town.nearest_clearing(picked) }
}

// `glance` is how far her head is turned, and any `window` picks one of those shapes.
pub fn lens_at(spot: Vector, heading: Heading, pace: Pace, glance: Heading, window: Int) -> Lens {
  pose = Pose {
    point: town.point_at(Vector(spot.x, spot.y, 1.7)),
    town_time: 0,
    stride: stride_for(heading, pace),
    facing: (heading + glance) % walker.full_turn,
  }

  (width, height) = window_shapes[window % window_shapes.size]
  Lens(Eye(pose), width, height)
}
