// Follows a polygon's edges on the screen. Speed bends them, so each is halved again and again,
// until its pieces can be drawn as straight lines.
import ../rules/lens { Dot, Lens }
import ../rules/vector { Vector }
import ./blind_spot { BlindSpot }

// The outlines that together cover a polygon on the screen. They may overlap.
pub fn outlines_of(lens: Lens, blind_spot: BlindSpot, corners: [Vector]) -> List<List<Dot>> {
  if not blind_spot.touches(corners) { return [outline(lens, corners)] }
  blind_spot.pieces_around(corners).map(piece => outline(lens, piece))
}

fn outline(lens: Lens, corners: [Vector]) -> List<Dot> {
  var dots = List<Dot>()
  var from = corners.last() else return dots
  var start = lens.project(from)
  for to in corners {
    end = lens.project(to)
    follow_edge(lens, edit dots, from, to, start, end, 0)
    (from, start) = (to, end)
  }

  dots
}

// This is enough to go round the blind spot, however small her speed makes that look.
const most_halvings = 14

// Adds the dots after `start`, up to `end`. Those two are where `from` and `to` show.
fn follow_edge(
  lens: Lens,
  edit dots: List<Dot>,
  from: Vector,
  to: Vector,
  start: Dot,
  end: Dot,
  halvings: Int,
) {
  if is_too_short_to_bend(lens, from, to, start, end) or halvings == most_halvings {
    return dots.push(end)
  }

  halfway = lens.eye.halfway(from, to)
  middle = lens.project(halfway)
  if is_straight_enough(lens, start, middle, end) { return dots.push(end) }

  follow_edge(lens, edit dots, from, halfway, start, middle, halvings + 1)
  follow_edge(lens, edit dots, halfway, to, middle, end, halvings + 1)
}

// No bend would be noticed in so few pixels. Most edges are shorter, which saves finding a middle.
const short_edge = 24.0

fn is_too_short_to_bend(lens: Lens, from: Vector, to: Vector, start: Dot, end: Dot) -> Bool {
  looks_short =
    step(start, end).length() < short_edge and not (start.is_on_rim() or end.is_on_rim())

  // At speed the ends of a long edge can crowd together, while its middle loops right round her.
  looks_short and (to - from).length() < (from - lens.eye.position).length()
}

// A line that's out by this many pixels looks no different.
const unseen_bulge = 0.4

// These are shares of the rim's radius. The screen is at least `rim_gap` inside the rim, so a line
// along the rim can be out by far more than a pixel, and still never be seen.
const rim_gap = 1.0 / 3.0
const rim_bulge = 0.08

// Whether one line will do for a piece of an edge. None may be longer than the rim's radius, since
// one dot says too little about so long a piece.
fn is_straight_enough(lens: Lens, start: Dot, middle: Dot, end: Dot) -> Bool {
  (most_bulge, longest) = match [start, middle, end].count(dot => dot.is_on_rim()) {
    0 => (unseen_bulge, lens.rim)
    3 => (rim_bulge * lens.rim, lens.rim)
    // It bends at the rim, so it may only look straight. This is too short to reach the screen.
    else => (unseen_bulge, rim_gap * lens.rim)
  }

  bulge(start, middle, end) <= most_bulge and step(start, end).length() < longest
}

// How many pixels the middle dot is from the line that joins the other two.
fn bulge(start: Dot, middle: Dot, end: Dot) -> F64 {
  (chord, to_middle) = (step(start, end), step(start, middle))
  along = (to_middle.dot(chord) / max(chord.dot(chord), 1e-9)).clamp(0.0, 1.0)
  (to_middle - chord * along).length()
}

fn step(from: Dot, to: Dot) -> Vector { Vector(to.x - from.x, to.y - from.y) }
