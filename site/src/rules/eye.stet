// How the town looks from one place, at one moment and at one speed.
import ./spacetime { Point, Stride, light_speed, million }
import ./town
import ./vector { Vector }
import ./walker { Walker }

// The speed of light, in meters a second.
pub const c = F64(light_speed)

// All that the view depends on. `facing` is a heading, which differs from her stride's when she
// looks aside.
pub data Pose { point: Point, town_time: Int, stride: Stride, facing: walker.Heading }

pub fn Pose.of(visitor: Walker, glance: Int = 0) -> Pose {
  Pose {
    point: visitor.eye,
    town_time: visitor.town_time,
    stride: visitor.stride,
    facing: (visitor.heading + glance).floor_mod(walker.full_turn),
  }
}

pub fn Pose.standing(spot: Vector, looking_at: Vector, seconds: Int) -> Pose {
  Pose {
    point: Point { ..town.point_at(spot), z: walker.eye_height },
    town_time: seconds * million,
    stride: Stride {},
    facing: ((looking_at - spot).bearing().to_degrees() * 1000.0).to_int_clamped()
      .floor_mod(walker.full_turn),
  }
}

// A pose in the units that optics wants. `velocity` is a fraction of light speed, and `gamma` is
// its Lorentz factor.
pub type Eye {
  pub readonly pose: Pose,
  pub readonly position: Vector,
  pub readonly seconds: F64,
  pub readonly velocity: Vector,
  pub readonly gamma: F64,
  pub readonly forward: Vector,
}

pub fn Eye.new(pose: Pose) -> Eye {
  stride = Vector(F64(pose.stride.east), F64(pose.stride.north))
  velocity = stride / (c * F64(pose.stride.town_time()))
  Eye {
    pose,
    position: town.in_meters(pose.point),
    seconds: F64(pose.town_time) / F64(million),
    velocity,
    gamma: lorentz_factor(velocity),
    forward: Vector.toward(walker.radians(pose.facing)),
  }
}

pub fn lorentz_factor(velocity: Vector) -> F64 { 1.0 / (1.0 - velocity.dot(velocity)).sqrt() }

// `offset` is where a thing seems to be, from the eye. `doppler` is how many times faster its light
// beats for her than it does in town, so it's over 1 for a shift toward blue.
pub data Sighting { offset: Vector, doppler: F64 }

// Takes the event at which light left `source` into her own frame.
pub fn Eye.see(self, source: Vector) -> Sighting {
  transform(source - @position, @velocity, @gamma)
}

// The other way round: the direction in town from which light comes, if she sees it in `direction`.
pub fn Eye.trace(self, direction: Vector) -> Sighting {
  back = transform(direction, -@velocity, @gamma)
  Sighting { offset: back.offset, doppler: 1.0 / back.doppler }
}

// The Lorentz transformation, for an event whose light is just arriving.
fn transform(offset: Vector, velocity: Vector, gamma: F64) -> Sighting {
  distance = max(offset.length(), 1e-9)
  along = offset.dot(velocity)
  Sighting {
    offset: offset + velocity * (gamma * (distance + along * gamma / (gamma + 1.0))),
    doppler: gamma * (1.0 + along / distance),
  }
}

// The point on a line that she sees as far from one end as from the other. At speed that may be a
// long way from the middle that she'd see at rest, since it's the redder end that's magnified.
pub fn Eye.halfway(self, from: Vector, to: Vector) -> Vector {
  (start, end) = (from - @position, to - @position)
  (a, b) = (@see(from).doppler.sqrt(), @see(to).doppler.sqrt())
  half_cosine = (start.unit() + end.unit()).length() / 2.0
  first = start.length() * a * (b + a * half_cosine)
  second = end.length() * b * (a + b * half_cosine)
  from + (to - from) * (first / max(first + second, 1e-9))
}

// The town time, in seconds, at which the light that she now sees left `source`.
pub fn Eye.time_seen(self, source: Vector) -> F64 { @seconds - (source - @position).length() / c }
