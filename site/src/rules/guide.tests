// Has the guide walk her to a spot, and gives the seconds that it took on her watch.
pub fn lead(edit visitor: Walker, destination: Vector, cruise: Pace = 16_000) -> F64 {
  guide = Guide(destination, cruise, :stop)
  for ticks in 0..15_000 {
    if guide.has_arrived(visitor) { return F64(ticks) / 250.0 }
    visitor.step(guide.controls(visitor))
  }

  panic("she's stuck at {visitor.spot().x}, {visitor.spot().y}")
}

test "the shortest way round a block goes by its corners" {
  // It's 18 meters up the street, 40 across and 18 down. By the south end it would be 116.
  waypoints = survey(Vector(42.0, 40.0))
  first = best_from(Vector(2.0, 40.0), waypoints, wide_berth) else panic("no way")
  expect first.spot == Vector(2.0, 58.0) and first.to_go_from(Vector(2.0, 40.0)) == 76.0
}

test "the guide takes her to the far corner of town, and stops there" {
  var visitor = Walker()
  expect lead(edit visitor, Vector(-44.0, 168.0)) < 25.0
  expect (visitor.spot() - Vector(-44.0, 168.0)).length() < 1.0 and visitor.pace == 0
}

test "the guide gets her anywhere, from wherever she has got to" (
  first: (i8, u8),
  moves: List<walker.Move>,
  second: (i8, u8),
) {
  set_time_limit(120s)
  var visitor = Walker()
  _ = lead(edit visitor, town.nearest_clearing(Vector(F64(first.0), F64(first.1))))
  for move in moves {
    for _ in 0..move.ticks { visitor.step(move.controls) }
  }

  _ = lead(edit visitor, town.nearest_clearing(Vector(F64(second.0), F64(second.1))))
}
