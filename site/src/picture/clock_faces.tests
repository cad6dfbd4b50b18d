import ../rules/eye { eye_at }
import ../rules/lens { Lens }
import ../rules/town { Plot }
import ../rules/vantages { East, North, lens_at, spot_near }
import ../rules/walker { Heading, Pace }
import ./houses
import ./rays { is_behind }

// The seconds that each red hand of a clock points to, for someone who's south of it.
fn second_hands(prop: Prop, clock: Clock) -> List<Int> {
  prop.parts.filter(part => part.paint == scarlet).map(hand => {
    offset = hand.center - clock.hub(south)
    (offset.x.atan2(offset.z) / tau * 60.0).floor_mod(60.0).to_int_clamped(0, 59)
  })
}

test "the tower's second hand shows the moment that its light left" {
  // From 90 meters down the street the light is 22.8 seconds old, and from 30 it's 8.5.
  expect second_hands(tower(eye_at(Vector(0.0, 24.0), seconds: 40)), clocks.tower) == [17]
  expect second_hands(tower(eye_at(Vector(0.0, 84.0), seconds: 40)), clocks.tower) == [31]
  expect second_hands(tower(eye_at(Vector(0.0, 24.0), seconds: 0)), clocks.tower) == [37]
}

test "a clock on a post does too" {
  clock = clocks.on_posts[0]

  // Its face is 39.2 meters away, which is 9.8 seconds.
  expect second_hands(on_post(clock, eye_at(Vector(5.0, 4.0), seconds: 55)), clock) == [45]
}

test "at half a minute past 7:20, the three hands point to 220, 123 and 180 degrees" {
  parts = clock_face(Wall.facing(Vector {}, south), 1.0, Dial(4_830_000_000))
  angles = parts[parts.size - 3..].map(
    hand => hand.center.x.atan2(hand.center.z).to_degrees().floor_mod(360.0).round()
  )
  expect angles == [220.0, 123.0, 180.0]
}

// The walls that a plot would have if it were built up to the highest roof.
fn built_up(plot: Plot) -> List<Part> {
  (west, east) = (F64(plot.west), F64(plot.east))
  (near, far) = (F64(plot.south), F64(plot.north))
  feet = [Vector(west, near), Vector(east, near), Vector(east, far), Vector(west, far)]
  List.filled_by(4, i => {
    (from, to) = (feet[i], feet[(i + 1) % 4])
    face([from, to, to + up * 13.2, from + up * 13.2], stone)
  })
}

// This goes by the houses and the gate as they're painted.
fn expect_counted_as_seen(lens: Lens, painted: [Part]) {
  eye = lens.eye.position
  readings = clocks.in_sight(lens)
  for clock in [clocks.tower][..] + clocks.on_posts {
    seen = shapes.compass.map(outward => clock.hub(outward)).filter(hub => {
      (hub - clock.center).dot(eye - hub) > 0.0
        and lens.shows(hub)
        and not is_behind(painted, eye, hub)
    })

    hubs = readings.filter(reading => reading.clock == clock).map(reading => reading.hub)
    expect hubs.size <= 1 and hubs.all(hub => seen.has(hub))

    // Only the tower is tall enough to be seen over a roof.
    roofs = if clock == clocks.tower { town.house_blocks[..] + [town.gate] } else { [] }
    if seen.any(hub => not is_behind(roofs.flat_map(built_up), eye, hub)) { expect hubs.size == 1 }
  }
}

fn buildings() -> List<Part> {
  houses.all().flat_map(house => house.parts).filter(part => part.radius > 4.0) + gatehouse
}

test "from anywhere, a clock counts just when she sees the middle of a face, and by such a face" (
  x: East,
  y: North,
  heading: Heading,
  pace: Pace,
  window: u8,
) {
  set_time_limit(120s)
  painted = buildings()
  for glance in 0..360_000 by 90_000 {
    expect_counted_as_seen(lens_at(spot_near(x, y), heading, pace, glance, window), painted)
  }
}

// Flat out, what's overhead shows in front of her.
test "that holds under the gate, beside its piers, and just round the corner of a house" {
  spot = each(
    Vector(4.4, 117.0),
    Vector(4.4, 111.0),
    Vector(5.25, 112.4),
    Vector(4.4, 53.65),
    Vector(-7.0, 112.4),
  )
  painted = buildings()
  for heading in 0..360_000 by 45_000 {
    for pace in [0, 26_500] {
      expect_counted_as_seen(lens_at(spot, heading, pace, 0, 3), painted)
    }
  }
}
