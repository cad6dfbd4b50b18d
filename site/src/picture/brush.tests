import ../rules/vantages { East, North, lens_at, spot_near }
import ../rules/walker { Heading, Pace }
import ./rays { meets, windings }
import ./scene { Scenery }

// Which of some pixels the canvas would fill for a polygon.
fn filled(lens: Lens, corners: [Vector], pixels: [(F64, F64)]) -> List<Bool> {
  outlines = outlines_of(lens, BlindSpot(lens.eye), corners)
  pixels.map(((x, y)) => outlines.sum(dots => windings(dots, x, y)) != 0)
}

// An outline is made of straight pieces, so it may be out by this many pixels.
const slack = 2.0

fn is_by_an_edge(lens: Lens, x: F64, y: F64, corners: [Vector]) -> Bool {
  ray = lens.trace(x, y).offset
  for i, from in corners {
    to = corners[(i + 1) % corners.size]
    normal = from.cross(to).unit()
    foot = ray - normal * ray.dot(normal)
    is_between = from.cross(foot).dot(normal) > 0.0 and foot.cross(to).dot(normal) > 0.0
    for nearest in [from, if is_between { foot } else { to }] {
      dot = lens.project(lens.eye.position + nearest)
      if (dot.x - x).hypot(dot.y - y) <= slack { return true }
    }
  }

  false
}

// The pixels, of a grid over the screen, that are filled for a face or a rod of the town though
// their light doesn't come from it, or the other way round.
fn mistakes(lens: Lens) -> List<(Vector, F64, F64)> {
  pixels = List.filled_by(
    42,
    i => ((F64(i % 7) + 0.4) / 7.0 * lens.width, (F64(i / 7) + 0.4) / 6.0 * lens.height),
  )
  rays = pixels.map(((x, y)) => lens.trace(x, y).offset)
  (scenery, eye) = (Scenery(), lens.eye.position)
  var parts = scenery.distance.parts + scenery.ground.flat_map(prop => prop.parts)
  for prop in scenery.in_view(lens, []) { parts.extend(prop.parts) }

  var found = List<(Vector, F64, F64)>()
  for part in parts {
    // A small part can't go far wrong, and there are thousands.
    if part.radius < 0.1 * (part.center - eye).length() { continue }
    corners = match part.form {
      :face(points, normal) if normal.dot(eye - points[0]) > 0.0 => points
      :rod(from, to, width) => ribbon(eye, from, to, width)
      else => continue
    }

    from_eye = corners.map(corner => corner - eye)
    for i, is_filled in filled(lens, corners, pixels) {
      (x, y) = pixels[i]
      if is_filled != meets(rays[i], from_eye) and not is_by_an_edge(lens, x, y, from_eye) {
        found.push((part.center, x, y))
      }
    }
  }

  found
}

test "from anywhere, at any speed and looking any way, a shape is filled just where she sees it" (
  x: East,
  y: North,
  heading: Heading,
  pace: Pace,
  glance: Heading,
  window: u8,
) {
  set_time_limit(120s)
  for (speed, aside) in [(0, 0), (pace, 0), (pace, 180_000), (pace, glance)] {
    expect mistakes(lens_at(spot_near(x, y), heading, speed, aside, window)) == []
  }
}

// Whole meters and right angles put corners and edges on the very line of her gaze.
test "that holds with an edge or a corner straight behind her too" {
  set_time_limit(120s)
  spot = each(Vector(0.0, 172.0), Vector(0.0, -3.0), Vector(-44.0, 14.0), Vector(4.0, 126.0))
  for heading in 0..360_000 by 90_000 {
    for (pace, glance) in [(0, 0), (26_500, 0), (26_500, 90_000), (26_500, 180_000)] {
      expect mistakes(lens_at(spot, heading, pace, glance, 3)) == []
    }
  }
}

test "it holds where a long edge loops round her, or the archway's pier is straight behind her" {
  (spot, heading, pace, glance, window) = each(
    (Vector(-0.68, 139.79), 292_320, 26_500, 280_050, 2),
    (Vector(5.43, 166.93), 47_321, 18_311, 158_873, 2),
    (Vector(26.0, 88.86), 213_583, 16_935, 164_778, 4),
    (Vector(-29.42, 58.69), 2_419, 26_500, 235_289, 0),
    (Vector(0.12, 112.34), 106_754, 2_958, 0, 2),
  )
  expect mistakes(lens_at(spot, heading, pace, glance, window)) == []
}

test "it holds on the very axis of a post, and in the plane of a sign" {
  spot = each(Vector(-14.0, 65.0), Vector(-36.0, 67.5), Vector(4.3, 33.0))
  for (pace, glance) in [(0, 0), (26_500, 0), (26_500, 90_000), (26_500, 180_000)] {
    expect mistakes(lens_at(spot, 0, pace, glance, 3)) == []
  }
}
