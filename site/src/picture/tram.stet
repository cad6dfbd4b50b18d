// The trams on the quay, with their track and the sheds at its ends.
import ../rules/color { Color }
import ../rules/eye { Eye }
import ../rules/rides { track_end, track_start, track_x }
import ../rules/vector { Vector, up }
import ./shapes {
  Part, Prop, Wall, east, face, lit_face, north, patch, south, spire, walls_around, west,
}

const livery = Color(0xf2b632)
const cream = Color(0xfff4e0)
const glass = Color(0x27407a)
const steel = Color(0xb8b4d0)
const dark = Color(0x14122c)

const half_length = 4.5
const half_width = 1.3

pub fn track() -> List<Part> {
  [(-2.0, 4.0, dark * 2.0), (-0.8, 0.12, steel), (0.7, 0.12, steel)].map(
    ((x, width, paint)) => patch(
      Vector(track_x + x, track_start),
      Vector(track_x + x + width, track_end),
      paint,
    )
  )
}

pub fn sheds() -> List<Prop> { [shed(track_start, north), shed(track_end, south)] }

fn shed(y: F64, mouth: Vector) -> Prop {
  middle = Vector(track_x, y) - mouth * 4.0
  var parts = spire(middle + up * 5.5, 4.0, 3.0, Color(0x4a4e73))
  for wall in walls_around(middle, 4.0) {
    parts.push(lit_face(wall.rectangle(0.0, 0.0, 8.0, 5.5), Color(0xc4604c)))
  }

  parts.push(face(Wall.facing(Vector(track_x, y), mouth).rectangle(0.0, 0.0, 4.0, 4.2), dark))
  Prop(middle, parts)
}

// A piece of a tram, as measured on board.
data Panel { corners: List<Vector>, paint: Color }

// The sides are in short bays, since each is seen at a different moment.
fn panels() -> List<Panel> {
  var all = List<Panel>()
  for outward in [east, west] {
    wall = Wall.facing(outward * half_width, outward)
    for bay in -2..=2 { all.append(bay_panels(wall, F64(bay) * 1.8, 1.8, livery)) }
  }

  all.append(bay_panels(Wall.facing(north * half_length, north), 0.0, 2.0 * half_width, cream))
  all.append(
    bay_panels(Wall.facing(south * half_length, south), 0.0, 2.0 * half_width, Color(0xe8485a))
  )
  all
}

fn bay_panels(wall: Wall, x: F64, width: F64, paint: Color) -> List<Panel> {
  [
    Panel { corners: wall.rectangle(x, 0.0, width + 0.02, 0.5), paint: dark },
    Panel { corners: wall.rectangle(x, 0.4, width + 0.02, 1.3), paint },
    Panel { corners: wall.rectangle(x, 1.7, width + 0.02, 1.6), paint: cream },
    Panel { corners: wall.rectangle(x, 1.85, width - 0.4, 1.1), paint: glass },
  ]
}

const body = panels()

pub fn all(eye: Eye) -> List<Prop> { rides.trams_seen(eye).map(number => tram(number, eye)) }

fn tram(number: Int, eye: Eye) -> Prop {
  var parts = List<Part>()
  for panel in body {
    corners = panel.corners.map(corner => rides.tram_point(number, corner, eye))
    if corners.all(corner => not (track_start < corner.y < track_end)) { continue }
    part = face(corners.map(outside_sheds), panel.paint)
    parts.push(Part { ..part, beat: rides.beat(part.center, rides.tram_velocity, eye) })
  }

  Prop(outside_sheds(rides.tram_point(number, Vector {}, eye)), parts)
}

// A panel that's partly in a shed is cut off at its mouth.
fn outside_sheds(point: Vector) -> Vector {
  Vector { ..point, y: point.y.clamp(track_start, track_end) }
}
