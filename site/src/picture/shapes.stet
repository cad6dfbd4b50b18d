// The pieces that the town is built from.
import math { tau }
import ../rules/color { Color }
import ../rules/vector { Vector, up }

pub type Form =
  // A polygon, whose corners run counterclockwise as seen from its front.
  | face(corners: List<Vector>, normal: Vector)
  | ball
  // Its part's radius is the size of its type.
  | letter(glyph: Text, right: Vector)
  | halo
  | rod(from: Vector, to: Vector, width: F64)

// `center` and `radius` give a ball that holds the part. `beat` is the Doppler shift that comes of
// the part's own motion. If `is_as_seen`, its paint has been shifted already.
pub data Part {
  form: Form,
  paint: Color,
  center: Vector,
  radius: F64,
  beat: F64 = 1.0,
  is_as_seen: Bool = false,
}

// Something that stands by itself, such as a house. Its parts are painted in order.
pub data Prop { parts: List<Part>, center: Vector, radius: F64 }

pub fn Prop.new(center: Vector, take parts: List<Part>) -> Prop {
  radius = parts.map(part => (part.center - center).length() + part.radius).max() else 0.0
  Prop { parts, center, radius }
}

pub fn face(take corners: List<Vector>, paint: Color) -> Part {
  var sum = Vector {}, normal = Vector {}
  for i, corner in corners {
    sum += corner
    normal += corner.cross(corners[(i + 1) % corners.size])
  }

  center = sum / F64(corners.size)
  radius = corners.map(corner => (corner - center).length()).max() else 0.0
  Part { form: :face(corners, normal.unit()), paint, center, radius }
}

// The afterglow is in the southwest, and warms whatever faces it.
const afterglow = Vector(-0.62, -0.7, 0.35)
const shadow = Color(0x2a2c5c)

pub fn lit_face(take corners: List<Vector>, paint: Color) -> Part {
  part = face(corners, paint)
  :face(_, normal) = part.form else return part
  Part { ..part, paint: paint.mixed(shadow, 0.27 - 0.25 * normal.dot(afterglow)) }
}

pub fn ball(center: Vector, radius: F64, paint: Color) -> Part {
  Part { form: :ball, paint, center, radius }
}

pub fn halo(center: Vector, radius: F64, paint: Color) -> Part {
  Part { form: :halo, paint, center, radius }
}

pub fn rod(from: Vector, to: Vector, width: F64, paint: Color) -> Part {
  radius = (to - from).length() / 2.0 + width
  Part { form: :rod(from, to, width), paint, center: (from + to) / 2.0, radius }
}

// A patch of ground, from its southwest corner to its northeast one.
pub fn patch(from: Vector, to: Vector, paint: Color) -> Part {
  face([from, Vector(to.x, from.y), to, Vector(from.x, to.y)], paint)
}

// An upright plane to draw on. `right` is to the right for someone who faces it.
pub data Wall { origin: Vector, right: Vector }

pub fn Wall.facing(origin: Vector, outward: Vector) -> Wall {
  Wall { origin, right: -outward.turned_right() }
}

pub fn Wall.outward(self) -> Vector { @right.turned_right() }

pub fn Wall.at(self, x: F64, z: F64, out: F64 = 0.0) -> Vector {
  @origin + @right * x + up * z + @outward() * out
}

pub fn Wall.rectangle(self, x: F64, bottom: F64, width: F64, height: F64) -> List<Vector> {
  (left, right, top) = (x - width / 2.0, x + width / 2.0, bottom + height)
  [@at(left, bottom), @at(right, bottom), @at(right, top), @at(left, top)]
}

pub fn Wall.circle(self, x: F64, z: F64, radius: F64, sides: Size = 24) -> List<Vector> {
  List.filled_by(sides, i => {
    angle = tau * F64(i) / F64(sides)
    @at(x + radius * angle.cos(), z + radius * angle.sin())
  })
}

// The sides of a square tower, each `half` from its axis.
pub fn walls_around(axis: Vector, half: F64) -> List<Wall> {
  compass.map(outward => Wall.facing(axis + outward * half, outward))
}

// A pointed roof on a square whose middle is `base`.
pub fn spire(base: Vector, half: F64, height: F64, paint: Color) -> List<Part> {
  walls_around(base, half)
    .map(wall => lit_face([wall.at(-half, 0.0), wall.at(half, 0.0), base + up * height], paint))
}

pub const north = Vector(0.0, 1.0)
pub const east = Vector(1.0, 0.0)
pub const south = Vector(0.0, -1.0)
pub const west = Vector(-1.0, 0.0)
pub const compass = [north, east, south, west]

test "a shape on a wall faces the way that the wall does" {
  outward = each(north, east, south, west)
  part = face(Wall.facing(Vector(3.0, 4.0), outward).circle(0.0, 2.0, 1.0), shadow)
  expect part.form is :face(_, normal) and normal.dot(outward) > 0.999
}
