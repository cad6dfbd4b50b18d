// Takes points and outlines in the town to pixels on the screen.
import math { tau }
import ./eye { Eye }
import ./vector { Vector, part_toward, up }

// `focal` is in pixels, and `horizon` is how far down the screen the horizon lies. Whatever is out
// of view is drawn on the rim, a circle that's well outside the screen.
pub type Lens {
  pub readonly eye: Eye,
  pub readonly width: F64,
  pub readonly height: F64,
  pub readonly focal: F64,
  pub readonly horizon: F64,
  pub readonly rim: F64,
  cone: Cone,
  blind_spot: [Vector; 4],
}

// The directions in town from which light can reach the screen. At speed it opens past a
// hemisphere.
data Cone { axis: Vector, cosine: F64, sine: F64 }

// Where a point shows. `scale` is how many pixels a meter takes up there, and is 0 on the rim.
pub data Dot { x: F64, y: F64, scale: F64 }

pub fn Lens.new(eye: Eye, width: F64, height: F64) -> Lens {
  claim identical(result.eye, eye)

  // The view is a right angle wide, unless that would leave too much or too little above her.
  focal = (width * 0.5).clamp(height * 0.45, height * 1.3)
  horizon = height * 0.58
  to_corner = (width / 2.0).hypot(horizon)
  cone = cone_of(eye, to_corner.atan2(focal))
  rim = 1.5 * to_corner
  Lens { eye, width, height, focal, horizon, rim, cone, blind_spot: blind_spot_of(eye) }
}

// Aberration takes a cone to another cone, so its two level edges are enough to find it.
fn cone_of(eye: Eye, half_angle: F64) -> Cone {
  left = eye.trace(Vector.toward(eye.forward.bearing() - half_angle)).offset.bearing()
  right = eye.trace(Vector.toward(eye.forward.bearing() + half_angle)).offset.bearing()
  half = (right - left).floor_mod(tau) / 2.0
  Cone { axis: Vector.toward(left + half), cosine: half.cos(), sine: half.sin() }
}

// In radians in town. No speed magnifies so narrow a spot enough to bring it round in front of her.
const blind_angle = 0.025

// The blind spot is a thin pyramid from her eye, round what she'd see straight behind her. These
// point into it from its left, right, bottom and top.
fn blind_spot_of(eye: Eye) -> [Vector; 4] {
  behind = eye.trace(-eye.forward).offset.unit()
  (lean, across) = (behind * blind_angle, behind.turned_right())
  [lean + across, lean - across, lean + up, lean - up]
}

// False only if no part of the ball can be on the screen.
pub fn Lens.may_show(self, center: Vector, radius: F64) -> Bool {
  offset = center - @eye.position
  distance = offset.length()
  if distance <= radius or (@cone.cosine < 0.0 and radius > distance * @cone.sine) { return true }
  tangent = (distance * distance - radius * radius).sqrt()
  offset.dot(@cone.axis) >= @cone.cosine * tangent - @cone.sine * radius
}

pub fn Lens.project(self, point: Vector) -> Dot {
  seen = @eye.see(point).offset
  across = seen.dot(@eye.forward.turned_right())
  depth = seen.dot(@eye.forward)
  off_axis = (across * across + seen.z * seen.z).sqrt()
  is_inside = depth * @rim > off_axis * @focal

  // What's straight behind her is as near one side of the rim as another.
  if not is_inside and off_axis == 0.0 {
    return Dot { x: @width / 2.0 + @rim, y: @horizon, scale: 0.0 }
  }

  scale = if is_inside { @focal / depth } else { @rim / off_axis }
  Dot {
    x: @width / 2.0 + across * scale,
    y: @horizon - seen.z * scale,
    scale: if is_inside { scale } else { 0.0 },
  }
}

pub fn Lens.shows(self, point: Vector) -> Bool {
  dot = @project(point)
  0.0 <= dot.x <= @width and 0.0 <= dot.y <= @height
}

// Where in town the light at a pixel comes from, and how it's shifted.
pub fn Lens.trace(self, x: F64, y: F64) -> eye.Sighting {
  @eye.trace(
    @eye.forward * @focal + @eye.forward.turned_right() * (x - @width / 2.0) + up * (@horizon - y)
  )
}

// The outlines that together cover a polygon on the screen. They may overlap.
//
// What's straight behind her is spread all round the rim, so an outline that came near it could cut
// across the screen, or enclose it. So a polygon that reaches her blind spot is taken in four
// pieces, which leave that out.
pub fn Lens.outlines(self, corners: [Vector]) -> List<List<Dot>> {
  if not @reaches_blind_spot(corners) { return [@outline(corners)] }
  [left, right, bottom, top] = @blind_spot

  // The middle pieces reach under those at the sides, so that no seam shows.
  (apex, overlap) = (@eye.position, (left + right) / 2.0)
  middle = part_toward(left + overlap, apex, part_toward(right + overlap, apex, corners))
  [
    @outline(part_toward(-left, apex, corners)),
    @outline(part_toward(-right, apex, corners)),
    @outline(part_toward(-bottom, apex, middle)),
    @outline(part_toward(-top, apex, middle)),
  ]
}

fn Lens.reaches_blind_spot(self, corners: [Vector]) -> Bool {
  // Nearly every polygon is wholly off to one side of it, which is quicker to find.
  if @blind_spot.any(inward => corners.all(corner => inward.dot(corner - @eye.position) < 0.0)) {
    return false
  }

  var inside = corners.list()
  for inward in @blind_spot { inside = part_toward(inward, @eye.position, inside) }
  not inside.is_empty()
}

// A polygon's edges are cut into enough pieces to show how they bend.
fn Lens.outline(self, corners: [Vector]) -> List<Dot> {
  var dots = List<Dot>()
  var from = corners.last() else return dots
  var start = @project(from)
  for to in corners {
    end = @project(to)
    @follow_edge(edit dots, from, to, start, end, 0)
    (from, start) = (to, end)
  }

  dots
}

// This is enough to go round the blind spot, however small her speed makes that look.
const deepest_cut = 14

fn Lens.follow_edge(
  self,
  edit dots: List<Dot>,
  from: Vector,
  to: Vector,
  start: Dot,
  end: Dot,
  depth: Int,
) {
  chord = Vector(end.x - start.x, end.y - start.y)

  // At speed the ends of a long edge can crowd together, while its middle loops right round her.
  looks_short = chord.length() < 24.0 and start.scale > 0.0 and end.scale > 0.0
  is_short = looks_short and (to - from).length() < (from - @eye.position).length()
  if is_short or depth == deepest_cut { return dots.push(end) }

  middle = @eye.halfway(from, to)
  dot = @project(middle)
  to_dot = Vector(dot.x - start.x, dot.y - start.y)
  along = (to_dot.dot(chord) / max(chord.dot(chord), 1e-9)).clamp(0.0, 1.0)
  bulge = (to_dot - chord * along).length()
  (most_bulge, longest) = match [start, dot, end].count(one => one.scale == 0.0) {
    0 => (0.4, @rim)
    3 => (0.08 * @rim, @rim)
    // It bends at the rim, so it may only look straight. This is too short to reach the screen.
    else => (0.4, @rim / 3.0)
  }

  if bulge <= most_bulge and chord.length() < longest { return dots.push(end) }

  @follow_edge(edit dots, from, middle, start, dot, depth + 1)
  @follow_edge(edit dots, middle, to, dot, end, depth + 1)
}
