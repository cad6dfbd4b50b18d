import math { pi, tau }

// A position or a direction in meters. x runs east, y runs north and z runs up.
pub data Vector { x: F64 = 0.0, y: F64 = 0.0, z: F64 = 0.0 }
pub Vector is vector

pub const up = Vector { z: 1.0 }

pub fn Vector.new(x: F64, y: F64, z: F64 = 0.0) -> Vector { Vector { x, y, z } }

// The level direction that lies `bearing` radians clockwise from north.
pub fn Vector.toward(bearing: F64) -> Vector { Vector(bearing.sin(), bearing.cos()) }

pub fn Vector.bearing(self) -> F64 { @x.atan2(@y) }
pub fn Vector.dot(self, other: Vector) -> F64 { @x * other.x + @y * other.y + @z * other.z }
pub fn Vector.length(self) -> F64 { @dot(self).sqrt() }
pub fn Vector.unit(self) -> Vector { self / max(@length(), 1e-12) }
pub fn Vector.on_ground(self) -> Vector { Vector(@x, @y) }
pub fn Vector.turned_right(self) -> Vector { Vector(@y, -@x, @z) }

pub fn Vector.cross(self, other: Vector) -> Vector {
  Vector(@y * other.z - @z * other.y, @z * other.x - @x * other.z, @x * other.y - @y * other.x)
}

// The part of a polygon that's on the side of a plane that its normal points to.
pub fn part_toward(normal: Vector, on_plane: Vector, corners: [Vector]) -> List<Vector> {
  var part = List<Vector>()
  var from = corners.last() else return part
  for to in corners {
    (start, end) = (normal.dot(from - on_plane), normal.dot(to - on_plane))
    if (start < 0.0) != (end < 0.0) { part.push(from + (to - from) * (start / (start - end))) }
    if end >= 0.0 { part.push(to) }
    from = to
  }

  part
}

// The shorter way to turn from one bearing to another, in radians clockwise.
pub fn turn_between(from: F64, to: F64) -> F64 { (to - from + pi).floor_mod(tau) - pi }

expect turn_between(0.1, tau - 0.1).is_near(-0.2, 1e-9)
expect Vector.toward(pi / 2.0).x.is_near(1.0, 1e-9)
