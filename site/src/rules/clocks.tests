import ./eye { Eye, eye_at }
import ./walker { Controls, Move, three_fifths, walk }

fn readings(eye: Eye) -> List<Reading> { in_sight(Lens(eye, 1000.0, 600.0)) }

test "from the start she sees the tower and two other clocks, each by its own old light" {
  seen = readings(Eye(Pose.of(Walker())))
  expect seen.map(reading => reading.clock.name) == ["Gate Tower", "High Street", "North End"]

  // The tower's face is 90 meters north and 15.8 up, which is 91.376 away.
  expect seen[0].time / 1000 == -22_844
  expect seen[1].time / 1000 == -4_993
}

test "a clock that's behind a house, or behind her, isn't in sight" {
  names = readings(eye_at(Vector(44.0, 20.0), north: 0)).map(reading => reading.clock.name)
  expect names == ["The Quay"]
}

test "the rate on a clock's tag is the rate at which its hands are seen to move" {
  var visitor = Walker()
  walk(edit visitor, 2, Controls { pace: three_fifths })
  before = readings(Eye(Pose.of(visitor)))[0]
  walk(edit visitor, 1, Controls { pace: three_fifths })
  after = readings(Eye(Pose.of(visitor)))[0]
  expect before.rate.is_near(1.99, 0.005)
  expect (F64(after.time - before.time) / 1e6).is_near(before.rate, 0.001)
}

test "from anywhere, a tag gives the time of a face that's turned to her, by that face's light" (
  x: i8,
  y: u8,
  facing: walker.Heading,
  seconds: u16,
) {
  spot = Vector(F64(x) / 2.5, F64(y) / 1.5, 1.7)
  for reading in readings(eye_at(spot, north: 0, facing: facing, seconds: seconds)) {
    outward = reading.hub - reading.clock.center
    expect outward.length().is_near(reading.clock.depth, 1e-9) and outward.z == 0.0
    expect outward.dot(spot - reading.hub) > 0.0
    expect (F64(reading.time) / 1e6).is_near(
      F64(seconds) - (reading.hub - spot).length() / 4.0,
      1e-5,
    )
  }
}

test "from anywhere, even under the gate, the tower's nearest time is its nearest face's" (
  x: i8,
  y: u8,
) {
  for spot in [Vector(F64(x) / 2.5, F64(y) / 1.5, 1.7), Vector(0.0, 117.0, 1.7)] {
    there = eye_at(spot, north: 0)
    faces = [(0.0, 114.0), (0.0, 122.0), (4.0, 118.0), (-4.0, 118.0)]
    meters = faces.map(((east, north)) => (Vector(east, north, 17.5) - spot).length()).sorted()[0]
    time = tower.nearest_time(there.pose)
    expect (F64(time) / 1e6).is_near(-meters / 4.0, 1e-5)

    // The tag agrees with it, unless that face is out of sight.
    reading = readings(there).first_where(one => one.clock == tower) else continue
    hub = sides.map(side => tower.hub(side)).min_by(one => (one - spot).length()) else continue
    is_seen =
      Lens(there, 1000.0, 600.0).shows(hub) and sight_lines.is_clear_of_highest_roofs(spot, hub)
    expect if is_seen { reading.time == time } else { reading.time <= time }
  }
}

test "however she walks, the tower's clock never runs backward" (moves: List<Move>) {
  hub = town.point_at(tower.center)
  var visitor = Walker()
  for move in moves {
    before = time_shown(hub, Pose.of(visitor))
    for _ in 0..move.ticks { visitor.step(move.controls) }
    expect time_shown(hub, Pose.of(visitor)) >= before
  }
}
