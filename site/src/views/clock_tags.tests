import ../rules/eye { eye_at }
import ../rules/outing { Input, Outing }
import ../rules/vector { Vector }

test "the tower keeps its tag all through a sprint toward it, in a window of any size" {
  (width, height) = each((320.0, 568.0), (390.0, 780.0), (640.0, 300.0), (1280.0, 800.0))
  var sprint = Outing()
  while sprint.walker.spot().y < 100.0 {
    sprint.tick(Input { throttle: :faster })
    expect tags_for(Lens(sprint.eye(), width, height)).first()?.reading.clock == clocks.tower
  }
}

test "another clock still gets no tag while it looks small" {
  in_lane = eye_at(Vector(-44.0, 20.0), north: 0)
  expect tags_for(Lens(in_lane, 1600.0, 800.0)).map(tag => tag.reading.clock.name) == ["West Lane"]
  expect tags_for(Lens(in_lane, 800.0, 400.0)).is_empty()
}
