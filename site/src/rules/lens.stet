// Takes points in the town to pixels on the screen.
import math { tau }
import ./eye { Eye }
import ./vector { Vector, up }

// `focal` is in pixels, and `horizon` is how far down the screen the horizon lies. Whatever is out
// of view is drawn on the rim, a circle that's half as far out again as the screen's corners.
pub type Lens {
  pub readonly eye: Eye,
  pub readonly width: F64,
  pub readonly height: F64,
  pub readonly focal: F64,
  pub readonly horizon: F64,
  pub readonly rim: F64,
  cone: Cone,
}

// The directions in town from which light can reach the screen. At speed it opens past a
// hemisphere.
data Cone { axis: Vector, cosine: F64, sine: F64 }

// Where a point shows. `scale` is how many pixels a meter takes up there, and is 0 on the rim.
pub data Dot { x: F64, y: F64, scale: F64 }

pub fn Dot.is_on_rim(self) -> Bool { @scale == 0.0 }

pub fn Lens.new(eye: Eye, width: F64, height: F64) -> Lens {
  claim identical(result.eye, eye)

  // The view is a right angle wide, unless that would leave too much or too little above her.
  focal = (width * 0.5).clamp(height * 0.45, height * 1.3)
  horizon = height * 0.58
  to_corner = (width / 2.0).hypot(horizon)
  cone = cone_of(eye, to_corner.atan2(focal))
  rim = 1.5 * to_corner
  Lens { eye, width, height, focal, horizon, rim, cone }
}

// Aberration takes a cone to another cone, so its two level edges are enough to find it.
fn cone_of(eye: Eye, half_angle: F64) -> Cone {
  left = eye.trace(Vector.toward(eye.forward.bearing() - half_angle)).offset.bearing()
  right = eye.trace(Vector.toward(eye.forward.bearing() + half_angle)).offset.bearing()
  half = (right - left).floor_mod(tau) / 2.0
  Cone { axis: Vector.toward(left + half), cosine: half.cos(), sine: half.sin() }
}

// False only if no part of the ball can be on the screen.
pub fn Lens.may_show(self, center: Vector, radius: F64) -> Bool {
  offset = center - @eye.position
  distance = offset.length()
  if distance <= radius or (@cone.cosine < 0.0 and radius > distance * @cone.sine) { return true }
  tangent = (distance * distance - radius * radius).sqrt()
  offset.dot(@cone.axis) >= @cone.cosine * tangent - @cone.sine * radius
}

pub fn Lens.project(self, point: Vector) -> Dot {
  seen = @eye.see(point).offset
  across = seen.dot(@eye.forward.turned_right())
  depth = seen.dot(@eye.forward)
  off_axis = (across * across + seen.z * seen.z).sqrt()
  is_inside = depth * @rim > off_axis * @focal

  // What's straight behind her is as near one side of the rim as another.
  if not is_inside and off_axis == 0.0 {
    return Dot { x: @width / 2.0 + @rim, y: @horizon, scale: 0.0 }
  }

  scale = if is_inside { @focal / depth } else { @rim / off_axis }
  Dot {
    x: @width / 2.0 + across * scale,
    y: @horizon - seen.z * scale,
    scale: if is_inside { scale } else { 0.0 },
  }
}

pub fn Lens.shows(self, point: Vector) -> Bool {
  dot = @project(point)
  0.0 <= dot.x <= @width and 0.0 <= dot.y <= @height
}

// Where in town the light at a pixel comes from, and how it's shifted.
pub fn Lens.trace(self, x: F64, y: F64) -> eye.Sighting {
  @eye.trace(
    @eye.forward * @focal + @eye.forward.turned_right() * (x - @width / 2.0) + up * (@horizon - y)
  )
}
