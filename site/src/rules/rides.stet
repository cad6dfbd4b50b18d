// The two things in town that move nearly as fast as light: the tram and the big wheel.
//
// Each of their points is seen where it was when its light left. The far points are seen earlier
// than the near ones, which is what turns the tram and bends the wheel.
import math { tau }
import ./eye { Eye, c, lorentz_factor }
import ./vector { Vector, up }

// The Doppler factor that comes of a source's own motion. `velocity` is a fraction of light's.
pub fn beat(source: Vector, velocity: Vector, eye: Eye) -> F64 {
  1.0 / (lorentz_factor(velocity) * (1.0 - velocity.dot((eye.position - source).unit())))
}

// Trams run north along the quay, one after another, from one shed to the other.
pub const tram_velocity = Vector(0.0, 0.8)
pub const track_x = 54.0
pub const track_start = -6.0
pub const track_end = 174.0
const tram_spacing = 64.0

// Where she sees a point of a tram. `point` is measured from the tram's middle, by someone on
// board.
pub fn tram_point(tram: Int, point: Vector, eye: Eye) -> Vector {
  middle = c * tram_velocity.y * eye.seconds - F64(tram) * tram_spacing
  now = Vector(track_x + point.x, middle + point.y / lorentz_factor(tram_velocity), point.z)

  // Light covers `distance` while the point covers `tram_velocity * distance`, which is a
  // quadratic.
  offset = now - eye.position
  along = offset.dot(tram_velocity)
  slack = 1.0 - tram_velocity.dot(tram_velocity)
  distance = ((along * along + slack * offset.dot(offset)).sqrt() - along) / slack
  now - tram_velocity * distance
}

// An oncoming tram looks three times as long, so its ends can seem this far from its middle.
const longest_seen = 14.0

// The trams that she sees on the track or near its ends, by their numbers.
pub fn trams_seen(eye: Eye) -> List<Int> {
  newest = tram_passing(track_start - longest_seen, eye).floor().to_int_clamped()
  oldest = tram_passing(track_end + longest_seen, eye).ceil().to_int_clamped()
  List.filled_by(max(0, newest - oldest + 1), i => oldest + i)
}

fn tram_passing(y: F64, eye: Eye) -> F64 {
  (c * tram_velocity.y * eye.time_seen(Vector(track_x, y)) - y) / tram_spacing
}

// The wheel stands at the north end of the Green, and its rim moves at 70% of light speed.
pub const hub = Vector(-24.0, 98.0, 14.5)
pub const wheel_radius = 12.0
const spin = 0.7 * c / wheel_radius

fn wheel_point_at(turn: F64, radius: F64, seconds: F64) -> Vector {
  angle = tau * turn + spin * seconds
  hub + Vector(radius * angle.cos(), 0.0) + up * (radius * angle.sin())
}

// Where she sees the point that's `turn` of the way round the wheel and `radius` from its hub.
// There's just one such place, since the point is slower than light, so halving finds it.
pub fn wheel_point(turn: F64, radius: F64, eye: Eye) -> Vector {
  var early = eye.time_seen(hub) - radius / c, late = eye.time_seen(hub) + radius / c
  for _ in 0..12 {
    guess = (early + late) / 2.0
    if guess < eye.time_seen(wheel_point_at(turn, radius, guess)) {
      early = guess
    } else {
      late = guess
    }
  }

  wheel_point_at(turn, radius, (early + late) / 2.0)
}

pub fn wheel_velocity(point: Vector) -> Vector {
  Vector(hub.z - point.z, 0.0, point.x - hub.x) * (spin / c)
}
