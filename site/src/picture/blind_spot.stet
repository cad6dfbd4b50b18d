// Cuts what's straight behind her out of a polygon.
//
// The lens spreads that one direction all round the rim, so an outline that came near it could cut
// across the screen, or enclose it.
import ../rules/eye { Eye }
import ../rules/vector { Vector, part_toward, up }

// A thin pyramid from her eye, round what she'd see straight behind her. `sides` point into it from
// its left, right, bottom and top.
pub type BlindSpot { apex: Vector, sides: [Vector; 4] }

// In radians in town. No speed magnifies so narrow a spot enough to bring it round in front of her.
const half_angle = 0.025

pub fn BlindSpot.new(eye: Eye) -> BlindSpot {
  behind = eye.trace(-eye.forward).offset.unit()
  (lean, across) = (behind * half_angle, behind.turned_right())
  BlindSpot { apex: eye.position, sides: [lean + across, lean - across, lean + up, lean - up] }
}

pub fn BlindSpot.touches(self, corners: [Vector]) -> Bool {
  // Nearly every polygon is wholly off to one side of it, which is quicker to find.
  if @sides.any(inward => corners.all(corner => inward.dot(corner - @apex) < 0.0)) { return false }

  var inside = corners.list()
  for inward in @sides { inside = part_toward(inward, @apex, inside) }
  not inside.is_empty()
}

// The parts of a polygon that are left of it, right of it, below it and above it.
pub fn BlindSpot.pieces_around(self, corners: [Vector]) -> List<List<Vector>> {
  [left, right, bottom, top] = @sides

  // The middle pieces reach under those at the sides, so that no seam shows.
  overlap = (left + right) / 2.0
  middle = part_toward(left + overlap, @apex, part_toward(right + overlap, @apex, corners))
  [
    part_toward(-left, @apex, corners),
    part_toward(-right, @apex, corners),
    part_toward(-bottom, @apex, middle),
    part_toward(-top, @apex, middle),
  ]
}
