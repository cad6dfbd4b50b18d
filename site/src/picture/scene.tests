import ../rules/vantages { East, North, lens_at, spot_near }
import ../rules/walker { Heading }
import ./rays { depth_of }

// A tram's ends aren't quite flat as she sees them, so their depth may be out by this many meters.
const unevenness = 0.2

// Each prop that's painted over one that stands in front of it, at some pixel of a grid.
fn showing_through(lens: Lens) -> List<(Vector, Vector)> {
  (props, eye) = (Scenery().in_view(lens, []), lens.eye.position)
  var found = Set<(Int, Int)>()
  for i in 0..600 {
    (x, y) = ((F64(i % 40) + 0.4) / 40.0 * lens.width, (F64(i / 40) + 0.4) / 15.0 * lens.height)
    ray = lens.trace(x, y).offset.unit()
    var met = List<(Int, F64)>()
    for index, prop in props {
      if (prop.center - eye).cross(ray).length() > prop.radius { continue }
      if prop.parts.filter_map(part => depth_of(part, eye, ray)).min() is some(depth) {
        met.push((index, depth))
      }
    }

    last = met.last() else continue
    nearest = met.min_by(one => one.1) else continue

    // One lamp stands in a clock and another in a poster, so neither of those is in front.
    is_apart = (props[last.0].center - props[nearest.0].center).length() > 1.5
    if is_apart and last.1 > nearest.1 + unevenness { found.add((last.0, nearest.0)) }
  }

  found.keys().map(((over, under)) => (props[over].center, props[under].center))
}

test "neither a clock nor a house shows through a wall that's in front of it" {
  (spot, facing) = each(
    (Vector(-11.4, -2.6), 46_756),
    (Vector(5.3, 110.1), 36_096),
    (Vector(-46.8, -3.7), 186_878),
  )
  expect showing_through(lens_at(spot, facing, 0, 0, 3)) == []
}

test "from anywhere, nothing is painted over what stands in front of it" (
  x: East,
  y: North,
  facing: Heading,
) {
  set_time_limit(120s)
  for turn in 0..360_000 by 90_000 {
    expect showing_through(lens_at(spot_near(x, y), facing, 0, turn, 3)) == []
  }
}
