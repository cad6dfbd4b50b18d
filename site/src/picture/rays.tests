// Straight rays through the town's shapes, which the tests hold the picture and the sight lines to.
// They share no working with either, so that one slip can't change both.
import ../rules/color { Color }
import ../rules/lens { Dot }
import ../rules/vector { Vector }
import ./shapes { Part }

// How many times an outline goes round a point.
pub fn windings(dots: [Dot], x: F64, y: F64) -> Int {
  var turns = 0
  for i, to in dots {
    from = dots[(i + dots.size - 1) % dots.size]
    if (from.y <= y) == (to.y <= y) { continue }
    if from.x + (to.x - from.x) * (y - from.y) / (to.y - from.y) > x {
      turns += if from.y <= y { 1 } else { -1 }
    }
  }

  turns
}

// Whether a ray from the eye meets a polygon, whose corners are given from the eye.
pub fn meets(ray: Vector, corners: [Vector]) -> Bool {
  var normal = Vector {}
  for i, corner in corners { normal += corner.cross(corners[(i + 1) % corners.size]) }
  if not corners.any(corner => corner.dot(normal) * ray.dot(normal) > 0.0) { return false }
  across = ray.turned_right().on_ground()
  along = ray.cross(across)
  end_on = corners.map(corner => Dot { x: corner.dot(across), y: corner.dot(along), scale: 0.0 })
  windings(end_on, 0.0, 0.0) != 0
}

// How many of its own lengths a ray goes from the eye to meet a face, from the front or the back.
fn lengths_to_face(part: Part, eye: Vector, ray: Vector) -> F64? {
  :face(corners, normal) = part.form else return none
  if not passes_near(part, eye, ray) or not meets(ray, corners.map(corner => corner - eye)) {
    return none
  }

  (corners[0] - eye).dot(normal) / ray.dot(normal)
}

fn passes_near(part: Part, eye: Vector, ray: Vector) -> Bool {
  (part.center - eye).cross(ray).length() <= part.radius * ray.length()
}

// How many meters from the eye a ray that's a meter long meets the front of a face, or a ball.
pub fn depth_of(part: Part, eye: Vector, ray: Vector) -> F64? {
  along = (part.center - eye).dot(ray)
  match part.form {
    :face(_, normal) if normal.dot(ray) < 0.0 => lengths_to_face(part, eye, ray)
    :ball if along > 0.0 and passes_near(part, eye, ray) => along
    else => none
  }
}

// Whether one of the faces stands between the eye and a point. One that either is on doesn't count.
pub fn is_behind(parts: [Part], eye: Vector, point: Vector) -> Bool {
  parts.any(
    part => lengths_to_face(part, eye, point - eye) is some(way) and 1e-9 < way < 1.0 - 1e-9
  )
}

test "a wall hides what's beyond it from either side, and has a depth only from its front" {
  wall = shapes.face(
    shapes.Wall.facing(Vector(0.0, 10.0), shapes.south).rectangle(0.0, 0.0, 4.0, 3.0),
    Color(0xffffff),
  )
  (near, far) = (Vector(0.0, 4.0, 1.0), Vector(0.0, 12.0, 1.0))
  expect is_behind([wall], near, far) and is_behind([wall], far, near)
  for point in [Vector(0.0, 9.0, 1.0), Vector(0.0, 10.0, 1.0), Vector(2.8, 12.0, 1.0), -far] {
    expect not is_behind([wall], near, point)
  }

  expect depth_of(wall, near, shapes.north) == 6.0 and depth_of(wall, far, shapes.south) is none
}
